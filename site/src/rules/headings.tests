test "a heading that's blank or repeated is shown by its position, and saved by its order" {
  expect of(["Village", "HH", "", "HH"]) == [
    Heading { written: "Village", shown: "Village", saved: "Village" },
    Heading { written: "HH", shown: "HH", saved: "HH (1 of 2)" },
    Heading { written: "", shown: "Column 3", saved: "(no heading)" },
    Heading { written: "HH", shown: "HH (4)", saved: "HH (2 of 2)" },
  ]
}
