fn pool(qualities: Qualities) -> Feature { Feature { kind: "pool", qualities } }

const pools: List<Category> = [
  Category { code: "POOL", means: pool([]) },
  Category { code: "PRIVATE", means: pool(["private"]) },
  Category { code: "HEATED", means: pool(["heated"]) },
]

test "a pool never becomes a private pool" {
  expect codes_for([pool([])], pools) == ["POOL"]
  expect codes_for([pool(["shared"])], pools) == ["POOL"]
  expect codes_for([pool([])], pools[1..]).is_empty()
}

test "a feature gets the narrowest categories that are true of it" {
  expect codes_for([pool(["private"])], pools) == ["PRIVATE"]
  expect codes_for([pool(["private"])], pools[..1]) == ["POOL"]
  expect codes_for([pool(["heated", "private"])], pools) == ["PRIVATE", "HEATED"]
}

test "one feature doesn't lend its qualities to another" {
  both = [Category { code: "BOTH", means: pool(["private", "heated"]) }]
  expect codes_for([pool(["private"]), pool(["heated"])], both).is_empty()

  parking = Feature { kind: "parking", qualities: ["private"] }
  expect codes_for([parking, pool([])], pools) == ["POOL"]
}

test "a code that covers two kinds is listed once" {
  (sauna, hot_tub) = (Feature { kind: "sauna" }, Feature { kind: "hot_tub" })
  wellness = [sauna, hot_tub].map(means => Category { code: "WELLNESS", means })
  expect codes_for([sauna, hot_tub], wellness) == ["WELLNESS"]
}

test "a code that may mean something else doesn't take the place of a plain one" {
  luxury =
    [pool(["private"]), Feature { kind: "sauna" }].map(means => Category { code: "LUXURY", means })
  expect codes_for([pool(["private"])], pools[..1] + luxury) == ["POOL", "LUXURY"]

  // Here POOL has a second meaning, but all that it tells a guest is that there's a pool.
  both = pool(["private", "heated"])
  expect codes_for([both], pools[..2] + [Category { code: "POOL", means: both }]).has("PRIVATE")
}

test "two categories can't mean the same, in whatever order their qualities come" {
  one = Category { code: "A", means: pool(["private", "heated"]) }
  expect has_distinct_meanings(pools + [one])
  expect not has_distinct_meanings([
    one,
    Category { code: "B", means: pool(["heated", "private"]) },
  ])
}

// A small world, in which a pool's qualities are the bits of a number.
fn pool_of(bits: Int) -> Feature {
  var qualities = List<Word>()
  for bit in 0..3 {
    if ((bits >> bit) & 1) == 1 { qualities.push("q{bit}") }
  }

  pool(qualities)
}

test "for every portal with three qualities, the codes say all that it can say and no more" {
  for offered in 0..256 {
    var meanings = List<Int>()
    for bits in 0..8 {
      if ((offered >> bits) & 1) == 1 { meanings.push(bits) }
    }

    categories = meanings.map(bits => Category { code: "{bits}", means: pool_of(bits) })

    for actual in 0..8 {
      listed = codes_for([pool_of(actual)], categories).filter_map(code => code.to_int())
      for meaning in meanings {
        is_implied = listed.any(bits => (bits & meaning) == meaning)
        expect is_implied == ((actual & meaning) == meaning)
      }

      expect listed.all(one => listed.count(other => (other & one) == one) == 1)
    }
  }
}
