# Trails Around the Puddle

Develops a veinlike picture from the scent that thousands of simulated leafcutter ants leave.
