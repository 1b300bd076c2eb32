// Each program here but main.stet is one of README.md's examples.

const readme: [u8] = embed "../README.md"

// Whether README.md shows the program as a user would write it, followed by what it printed.
pub fn is_in_readme(source: [u8], printed: [u8]) -> Bool {
  code = source.utf8_lossy().replace("import cohesion", "import local/cohesion")
  readme.contains("```stet\n{code}```\n```text\n{printed.utf8_lossy()}```\n")
}
