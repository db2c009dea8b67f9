import ./answers { born, life, problems }

test "an age at a burial is the age at death, however it's worded" {
  sentence = each(
    "A was 20 when she was buried in January 1851.",
    "When A was buried in 1851, she was 20.",
    "A was 20 at her burial in 1851.",
    "A was 20 at the time of her funeral in 1851.",
    "A was 20 at burial in 1851.",
    "In 1851 A was 20 at [her #1] burial.",
    "A was interred in 1851, aged 20.",
    "In 1851 A, aged 20, was laid to rest.",
    "A and B were 20 in 1851 when they were buried.",
  )
  story = each("{sentence} A died in December 1850.", "A died in December 1850. {sentence}")
  expect problems(story) == [] and born(story, 1) == "1829–1830"
}

test "an age that may be a dead person's doesn't make them alive at the date" {
  sentence = each(
    "In 1851 A was 20 when buried.",
    "In 1900 A was 20 when commemorated.",
    "A was 20 in the burial register in 1851.",
    "A, aged 20, was given a funeral in 1851.",
    "A, aged 20, was found dead in 1851.",
    "In 1851 A, aged 20, was dead.",
    "A, aged 20, was commemorated in 1900.",
    "A was baptised posthumously in 1950.",
    "B buried A, aged 20, in 1851.",
    "In 1900 B remembered A, aged 20.",
  )
  story = "A died in 1850. {sentence}"
  expect problems(story) == [] and born(story, 1) == "1850 or earlier"
}

test "a mourner is alive at the burial" {
  story = each(
    "A was 20 when B was buried in 1851.",
    "In 1851 A was 20 at B's funeral.",
    "In 1851 A was 20 at the funeral of B.",
    "In 1851 A was 20 at her father's funeral.",
    "A, aged 20, buried her son B, aged 2, in 1851.",
    "A was the son of B. A was 20 at her funeral in 1851.",
    "A emigrated in 1851, aged 20, and was buried at Sydney.",
  )
  expect life(story, 1) == "1830–1831, 1851 or later"
  expect life("B died in 1850. A was 20 at her burial in 1851.", 1) == "unknown, unknown"
}

test "several who are buried may have died before that date" {
  story = "In the 1850s A, aged 20, and B, aged 25, were buried. A died in 1849."
  expect problems(story) == [] and born(story, 1) == "1828–1829"
  expect life(story, 2) == "1834 or earlier, 1859 or earlier"
  expect born("C was 20 in 1850 when A and B were buried.", 3) == "1829–1830"
}
