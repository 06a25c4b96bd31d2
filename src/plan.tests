import ./material { Material }

const usual = Job { segments: 50_000, hops: 100_000, stockpile: 1024, workers: 4 }
const avx512 = Gains { pack: 5.0, swarm: 13.0 }
const avx2 = Gains { pack: 1.0, swarm: 2.7 }

fn summary(job: Job, temperature: Int = 1000, gains: Gains = avx512) -> Text {
  hop_table = HopTable.new(Material.new(1), temperature)
  Plan { method, crew } = Plan.new(quickest_method(job, gains, hop_table), job, hop_table)
  how = match method {
    :hop_by_hop => "singly"
    :in_packs(_) => "in packs"
    :in_swarms => "in swarms"
    :by_relay(_) => "by relay"
  }

  "{crew.batch_size} {how}{if crew.has_foreman() { " by mail" } else { "" }}"
}

expect summary(usual) == "16 in packs"
expect summary(usual, temperature: 5000, gains: Gains { ..avx512, pack: 0.8 }) == "1 singly"
expect summary(Job { ..usual, hops: 100 }) == "32 in packs by mail"
expect summary(usual, gains: avx2) == "1 singly"
expect summary(Job { ..usual, hops: 100 }, gains: avx2) == "32 singly by mail"
expect summary(Job { ..usual, workers: 1, hops: 100 }) == "1 singly"
expect summary(Job { ..usual, stockpile: 0 }) == "1 singly"
expect summary(Job { ..usual, stockpile: 64 }) == "8 in packs"
expect summary(Job { ..usual, segments: 40 }) == "1 singly"
expect summary(usual, temperature: 300) == "1 by relay"
expect summary(Job { ..usual, hops: 1000 }, temperature: 300) == "32 in swarms by mail"
expect summary(usual, temperature: 500) == "16 in packs"
expect summary(Job { ..usual, workers: 1 }, temperature: 500) == "1 by relay"
expect summary(usual, temperature: 300, gains: avx2) == "1 by relay"
expect summary(usual, temperature: 300, gains: Gains {}) == "1 singly"
