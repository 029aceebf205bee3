// The sweep's settings, which change its speed and never its answer. Tests use small ones.

pub data Tuning {
  part_size: Size = 1 << 10,  // About how many edges a core takes across a column at a time.

  // These three budgets for memory are rough, and separate: one job may use more than one in full.
  cycle_bytes: Size = 1 << 30,  // For all the compiled cycles.
  stock_bytes: Size = 1 << 29,  // For the compiled columns that stretches are made of.
  seam_bytes: Size = 1 << 30,   // For the layers that wait to be joined at a seam.

  least_laps: Size = 4,       // How often a cycle has to come round to be worth compiling.
  stretch_caution: Size = 4,  // Stretches may waste one part in this many of the time.
  seam_caution: Size = 1,     // How many times its cost a seam has to save.
}
