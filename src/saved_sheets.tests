// Sheets that earlier releases wrote, which offices still have.
import ./helpers { office_list, run, summary }

test "a sheet that was saved under the earlier rules still works, and keeps every answer" {
  saved = """
    # Macron review
    # After "answer", write one of the choices, or "keep" to leave the word as it's written. An answer
    # after "all" goes to each blank in its group. Then run the same command again.
    # Write only on those two kinds of line, since the rest is written afresh each time.

    == keke (3 places)
    # It has several approved readings.
    # Choices: keke, kēkē, keep
    all: kēkē

    # Line 1: Ngā tangata kēkē, [keke]-[tā], Ngāti Mâhanga, Hōri Ī …
    answer 3532dedda68b453d:

    # Line 3: … tā], Ngāti Mâhanga, Hōri Ī. [Keke] chiefs’ keke.
    answer 3ef4d61438eb0f86:

    # Line 3: … Mâhanga, Hōri Ī. Keke chiefs’ [keke].
    answer c827b4145b89f863:

    == tangata (1 place)
    # Approved phrases read it in different ways.
    # Choices: tangata, tāngata, keep

    # Line 1: Ngā [tangata] kēkē, keke-[tā], Ngāti Mâhanga …
    answer 335c8e51d0190f81: tangata

    == chiefs (1 place)
    # It isn't in the word list.
    # Choices: keep

    # Line 3: … Ngāti Mâhanga, Hōri Ī. Keke [chiefs]’ keke.
    answer 7e99fdb925e01d55: keep

    == Mâhanga (1 place)
    # It isn't in the word list.
    # Choices: keep

    # Line 1: … tangata kēkē, keke-[tā], Ngāti [Mâhanga], Hōri Ī. Keke chiefs’ keke.
    answer 3ac06f7469dad873: keep
    """

  outcome = run(
    office_list,
    "Nga tangata keke, keke-[ta], Ngati Mâhanga, Hori II.\n\nKeke chiefs’ keke.",
    saved,
  )

  // The Keke before chiefs’ is protected, and that outranks its answer.
  expect outcome.text
    == "Ngā tangata kēkē, kēkē-[ta], Ngati Mâhanga, Hōri II.\n\nKeke chiefs’ kēkē."
  expect outcome.uncertain == 2
  for line in saved.lines().filter(line => line.starts_with("answer ")) {
    expect outcome.sheet.contains(if line.ends_with(":") { "{line} kēkē\n" } else { "{line}\n" })
  }
}

test "a sheet that was saved before these words were protected keeps every answer" {
  saved = """
    # Macron review

    # Line 4: … ki www.maori.nz/kōrero ki te [keke].
    answer 635a7c910e8b02a7: kēkē

    # Line 1: Ka tae tāngata [Ma- aori] ki a Ngāti Rau- kawa …
    answer 61fd7de2473aaf58: keep

    # Line 4: … Ma- aori ki a Ngāti Rau- [kawa] ki www.maori.nz/kōrero ki te …
    answer f237344be75c5ad1: keep

    # Line 2: … tāngata Ma- aori ki a Ngāti [Rau]- kawa ki www.maori.nz/kōrero ki …
    answer b0f0bae2337bb5d7: keep

    # Line 4: … a Ngāti Rau- kawa ki [www.maori.nz]/kōrero ki te keke.
    answer 0cfaf904bce0d92e: keep
    """

  middle = "Ma-\naori ki a Ngati Rau-\n\nkawa ki www.maori.nz/korero ki te"
  outcome = run(office_list, "Ka tae tangata {middle} keke.\n", saved, more: "tangata *")
  expect summary(outcome) == ("Ka tae tāngata {middle} kēkē.\n", 2, 0)
  for line in saved.lines().filter(line => line.starts_with("answer ")) {
    expect outcome.sheet.contains("{line}\n")
  }
}
