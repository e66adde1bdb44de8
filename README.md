# pqtree
A PQ-tree, which represents every ordering of your items in which each required group is contiguous.
