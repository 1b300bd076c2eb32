# Changing a proof
Each file here is a part of the module in src/ that has the same name. It holds that module's lemmas, and the terms that only its own proofs use.

A program whose claims rest on the package's has to prove the package's insides again, by stricter rules. So `stet prove` can pass here and still fail for a user. To avoid that:
- Don't have a spec function pass a proof's lists to one that's generic in code's types. Make that one `Exact`, as `is_within` in src/groups.stet is.
- Mark a function that has a `proved require` as `internal` and not `pub`, so that other importers needn't prove it.
- Leave `must not panic` in proved.stet. In a file that users import, it would fail their releases.

**After changing a proof, run the scripts in slow/,** from the package's folder. The gate only runs their quick versions in test/.

```sh
sh slow/importer_blocks.sh && sh slow/importer_weak_spots.sh
```
