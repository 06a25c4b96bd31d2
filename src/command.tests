test "--until alone is only limited by the most --segments that would be accepted" {
  (hops, most) =
    each((1, 1 << 50), (8191, 1 << 50), (8192, (1 << 50) - 1), ((1 << 32) - 1, 1 << 31))
  options = Options {
    segments: none,
    until: "1",
    hops,
    luck: none,
    workers: none,
    method: none,
    verbose: false,
    diffusion: false,
    trace: none,
    interval: none,
  }

  expect options.goal() == most
}
