import ../rules/pairing

test "the sample's steps are paired and judged as they were worked out by hand" {
  study = read(sample)
  outline = pairing.pair_steps(study.plant, study.written, study.programmed).map(pair => {
    "{pair.written?.number else "-"}/{pair.programmed?.number else "-"} {pair.verdict(study.plant).name}"
  })

  expect outline == [
    "1/10 harmless", "2/20 same", "3/30 dangerous", "4/40 different", "-/45 dangerous", "5/50 same",
    "6/60 harmless", "7/70 different", "8/- unpaired", "9/80 dangerous", "10/90 same",
  ]
}
