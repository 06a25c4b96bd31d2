import ./material { Material }

const usual = Job { segments: 50_000, hops: 100_000, stockpile: 1024, workers: 4, has_avx512: true }

fn summary(job: Job, temperature: Int = 1000) -> (Bool, Int) {
  plan = choose(job, HopTable.new(Material.new(1), temperature))
  (plan.method is :in_packs(_), plan.crew.batch_size)
}

expect summary(usual) == (true, 16)
expect summary(usual, temperature: 5000) == (false, 1)
expect summary(Job { ..usual, has_avx512: false }) == (false, 1)
expect summary(Job { ..usual, has_avx512: false, hops: 100 }) == (false, 16)
expect summary(Job { ..usual, workers: 1 }) == (false, 1)
expect summary(Job { ..usual, stockpile: 0 }) == (false, 1)
expect summary(Job { ..usual, stockpile: 64 }) == (true, 8)
expect summary(Job { ..usual, segments: 40 }) == (false, 1)
