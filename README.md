# Air Bend Depth Solver

An HTTP service that solves press brake depths for sheet-metal shops, and learns their springback.
