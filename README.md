# cohesion
A Stet package that finds the nested, overlapping groups in a network that stay connected despite the loss of ever more members.
