// runmerge finds repeated runs of blocks in a simulated hosting volume, and shares them.

fn main() {}
