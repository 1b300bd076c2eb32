import ../tests/shapes { clique, ring }

// A team of 60, and a thick ring that hangs on its first two members.
fn team_with_a_ring(ring_size: Int) -> Network {
  outer = ring(ring_size, 2).map(((a, b)) => (60 + a, 60 + b))
  Network.new(60 + ring_size, clique(List.filled_by(60, node => node)) + outer + [(0, 60), (1, 61)])
}

test "a lead gives a cut around it, whatever the size of the side" {
  ring_size = each(5, 12, 30)
  network = team_with_a_ring(ring_size)
  var leads = Leads.new(network, 2)
  leads.add(network, [63, 10])
  cut = leads.find_cut(network, 2) else panic("there should be a cut")
  expect cut.separator.sorted() == [60, 61]
  expect cut.side.sorted() == List.filled_by(ring_size - 2, i => 62 + i)
}

test "leads that are firmly held give no cut" {
  network = team_with_a_ring(12)
  var leads = Leads.new(network, 2)
  leads.add(network, List.filled_by(60, node => node))
  expect leads.find_cut(network, 2) is none
}

test "a lead that has lost its links isn't followed" {
  var network = team_with_a_ring(12), leads = Leads.new(network, 2)
  leads.add(network, [63])
  network.unlink([63])
  expect leads.find_cut(network, 2) is none
}

test "a hub is a target at each scale that's within its links" {
  star = Network.new(501, List.filled_by(500, leaf => (0, leaf + 1)))
  scales = Leads.new(star, 1).scales
  expect scales.map(scale => Int(scale.spacing)) == [8, 16, 32, 64, 128]
  expect scales.all(scale => scale.is_target[0])
}
