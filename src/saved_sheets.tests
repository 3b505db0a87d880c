// Sheets that earlier releases wrote, which offices still have.
import ./helpers { headings, office_list, run, summary }

test "a sheet from when pieces, numerals and disputed words were respelled keeps every answer" {
  saved = """
    # Macron review
    # After "answer", write one of the choices, or "keep" to leave the word as it's written. An answer
    # after "all" goes to each blank in its group. Then run the same command again.
    # Write only on those two kinds of line, since the rest is written afresh each time.

    == keke (3 places)
    # It has several approved readings.
    # Choices: keke, kēkē, keep
    all: kēkē

    # Line 1: Ngā tangata kēkē, [keke]-[tā], Ngāti Mâhanga, Hōri Ī …
    answer 3532dedda68b453d:

    # Line 3: … tā], Ngāti Mâhanga, Hōri Ī. [Keke] chiefs’ keke.
    answer 3ef4d61438eb0f86:

    # Line 3: … Mâhanga, Hōri Ī. Keke chiefs’ [keke].
    answer c827b4145b89f863:

    == tangata (1 place)
    # Approved phrases read it in different ways.
    # Choices: tangata, tāngata, keep

    # Line 1: Ngā [tangata] kēkē, keke-[tā], Ngāti Mâhanga …
    answer 335c8e51d0190f81: tangata

    == chiefs (1 place)
    # It isn't in the word list.
    # Choices: keep

    # Line 3: … Ngāti Mâhanga, Hōri Ī. Keke [chiefs]’ keke.
    answer 7e99fdb925e01d55: keep

    == Mâhanga (1 place)
    # It isn't in the word list.
    # Choices: keep

    # Line 1: … tangata kēkē, keke-[tā], Ngāti [Mâhanga], Hōri Ī. Keke chiefs’ keke.
    answer 3ac06f7469dad873: keep
    """

  outcome = run(
    office_list,
    "Nga tangata keke, keke-[ta], Ngati Mâhanga, Hori II.\n\nKeke chiefs’ keke.",
    saved,
  )

  // The Keke before chiefs’ is protected, and that outranks its answer.
  expect outcome.text
    == "Ngā tangata kēkē, kēkē-[ta], Ngati Mâhanga, Hōri II.\n\nKeke chiefs’ kēkē."
  expect outcome.uncertain == 2
  for line in saved.lines().filter(line => line.starts_with("answer ")) {
    expect outcome.sheet.contains(if line.ends_with(":") { "{line} kēkē\n" } else { "{line}\n" })
  }
}

test "a sheet from before addresses and names at a page's end were protected keeps every answer" {
  saved = """
    # Macron review

    # Line 4: … ki www.maori.nz/kōrero ki te [keke].
    answer 635a7c910e8b02a7: kēkē

    # Line 1: Ka tae tāngata [Ma- aori] ki a Ngāti Rau- kawa …
    answer 61fd7de2473aaf58: keep

    # Line 4: … Ma- aori ki a Ngāti Rau- [kawa] ki www.maori.nz/kōrero ki te …
    answer f237344be75c5ad1: keep

    # Line 2: … tāngata Ma- aori ki a Ngāti [Rau]- kawa ki www.maori.nz/kōrero ki …
    answer b0f0bae2337bb5d7: keep

    # Line 4: … a Ngāti Rau- kawa ki [www.maori.nz]/kōrero ki te keke.
    answer 0cfaf904bce0d92e: keep
    """

  middle = "Ma-\naori ki a Ngati Rau-\n\nkawa ki www.maori.nz/korero ki te"
  outcome = run(office_list, "Ka tae tangata {middle} keke.\n", saved, more: "tangata *")
  expect summary(outcome) == ("Ka tae tāngata {middle} kēkē.\n", 2, 0)
  for line in saved.lines().filter(line => line.starts_with("answer ")) {
    expect outcome.sheet.contains("{line}\n")
  }
}

test "a sheet that asked about part of a name still works, and keeps its answers" {
  saved = """
    # Macron review
    # After "answer", write one of the choices, or "keep" to leave the word as it's written. An answer
    # after "all" goes to each blank in its group. Then run the same command again.
    # Write only on those two kinds of line, since the rest is written afresh each time.

    == keke (1 place)
    # It has several approved readings.
    # Choices: keke, kēkē, keep

    # Line 2: … a Ngāti Rau- kawa ki te [keke].
    answer b61f353764ee909f: kēkē

    == Rau- kawa (1 place)
    # It isn't in the word list.
    # Choices: keep

    # Line 1: Ka tae mai a Ngāti [Rau- kawa] ki te keke.
    answer 5d72077dd244f770: keep
    """

  outcome = run(office_list, "Ka tae mai a Ngati Rau-\nkawa ki te keke.\n", saved, more: "mai")
  expect outcome.text == "Ka tae mai a Ngati Rau-\nkawa ki te kēkē.\n" and outcome.uncertain == 0
  expect outcome.sheet.contains("answer b61f353764ee909f: kēkē\n")
  expect outcome.sheet.contains("answer 5d72077dd244f770: keep\n")
}

test "the labels on a sheet that was saved before divided words were revised still lead to them" {
  saved = """
    # Macron review
    answer 941436e3133b4f39: kōrero-ā-iwi
    answer ccc1ff710429d668: tāngata
    answer 0523b3ff73e9f926: whare-maaori
    answer 2bb483832eadfa09: keep
    """

  text = "Ka kore-\nro-a-iwi te ta-\nngata ki te Whare-Maori. Ka ko-\nrero te Kawa-\nnatanga.\n"
  expect summary(run(office_list, text, saved, more: "ā\nkāwanatanga\nwhare"))
    == (
      "Ka kōre-\nro-ā-iwi te tā-\nngata ki te Whare-Māori. Ka ko-\nrero te Kāwa-\nnatanga.\n",
      4,
      0,
    )
}

test "the answers on a sheet that was saved before there were stars outrank them" {
  saved = """
    # Macron review
    # After "answer", write one of the choices, or "keep" to leave the word as it's written. An answer
    # after "all" goes to each blank in its group. Then run the same command again.
    # Write only on those two kinds of line, since the rest is written afresh each time.

    == keke (2 places)
    # It has several approved readings.
    # Choices: keke (cake), kekē (to creak), kēkē (armpit), keep
    all: kēkē

    # Line 1: … te whare o o rātou [keke], he keke.
    answer 8e9149205e9e15a2:

    # Line 1: … o o rātou keke, he [keke].
    answer d8d36fe78a505ed1:

    == ki (2 places)
    # It has several approved readings.
    # Choices: kī (to say), ki (towards), keep
    all:

    # Line 1: Ka [ki] ia ki te whare o …
    answer e36d9bb7c7c6853e: kī

    # Line 1: Ka ki ia [ki] te whare o o rātou …
    answer 4028cc15a3135953:

    == o (2 places)
    # It has several approved readings.
    # Choices: o, ō, keep
    all:

    # Line 1: … ki ia ki te whare [o] o rātou keke, he keke.
    answer 378982df578d47bb:

    # Line 1: … ia ki te whare o [o] rātou keke, he keke.
    answer 6bb03c7b2734df21: ō
    """

  more = "ia\nkeke *\nkekē\nki *\nkī\no *\nō\nrātou\nwhare"
  outcome = run(office_list, "Ka ki ia ki te whare o o ratou keke, he keke.\n", saved, more: more)
  expect summary(outcome) == ("Ka kī ia ki te whare o ō rātou kēkē, he kēkē.\n", 5, 0)
  expect headings(outcome) == ["Answered"] and outcome.sheet.count("\nanswer ") == 4
}
