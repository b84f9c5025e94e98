import system { FakeEnv }

fn env_with(team: Str, collector: Str) -> FakeEnv {
  FakeEnv {
    vars: Map.of_pairs([
      ("TEAM_TOKENS", "tess:{team}"),
      ("COLLECTOR_TOKENS", "nightly:{collector}"),
    ]),
  }
}

// Otherwise the collector would sign in as the team.
test "the team and the collector can't share a token" {
  with Env = env_with("the-first-long-token", "the-second-long-token") {
    expect StaffTokens.from_env() succeeds
  }

  with Env = env_with("the-first-long-token", "the-first-long-token") {
    expect StaffTokens.from_env() fails _
  }
}
