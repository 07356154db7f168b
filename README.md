# birch
Clusters a stream of items in one pass, within a fixed budget, on a BIRCH tree.
