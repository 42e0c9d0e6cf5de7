# Reviews

## 2027-01-08, at 5fd1723

I read the rules and the screens, and tried the page in Chromium. Unless a case says otherwise, it
has the example gazetteer, the starting equivalences, and the headings
`Province,District,Village,Households`.

I found no bug in reading codes. I tried them in the wrong area or column, with blank cells, other
digits and stray signs, and overruled them. I saw no proved claim fail. Also without a bug: names in
a dozen scripts; odd quotes and line endings, read and then corrected; two tabs, Undo, Start over
and a reload; a gazetteer too large to save; and 4,000 reports with no district among 39,600
villages, with 396 namesakes each or with unknown codes (10 seconds at most for a whole visit).

### Bugs, worst first

**1. Filling in a blank district with Correct brings back a match that was overruled.**

- Input: the row `Darwan,,Kariz,10`. On Confirm, review Kariz, and pick Tappa Zard, "Only for
  row 2". It's coded XA0102007, in Shorab. Then Correct the row, and type Shorab as its district.
- Right: it stays XA0102007. README.md says "A row keeps its answers through Correct, for each name
  that's unchanged". The village's name is unchanged, and the report hasn't moved to another
  district.
- Seen: it's coded Kariz, XA0102006, with no question and no notice. A "can't tell" for that row is
  lost in the same way.

**2. A column pick is dropped without a word when the team adds some other column.**

- Input: `Province,District,Village,Households,Households in need` and
  `Darwan,Shorab,Kariz,500,40`. Pick "Households in need" for Households, which gives 40. Press New
  day. Paste the same headings with `,Note` after them, and `Darwan,Shorab,Kariz,500,45,tents`.
- Right: 45 households, or a warning that the pick no longer holds. README.md and the New day
  dialog say that column picks stay, and the picked column is still there.
- Seen: 500 households, on Paste and in the download, with no warning. Only the picker shows that
  it has gone back to "Households". A test, "picked columns last until the headings change", expects
  this for a pick of "(none)", but the user is never told that picks end.

**3. "Household size" is counted as the households.**

- Input: `Province,District,Village,Household size,Number of households`, with
  `Darwan,Shorab,Kariz,7,120` and `Darwan,Shorab,Deh Now,6,85`.
- Right: 205 households, or a request to choose the column. A household's size isn't a count of
  households.
- Seen: "2 reports of 13 households", with no warning, and 7 and 6 in the download. It's also taken
  when it's the only such heading. Likewise "Female-headed households" is taken over a later "Total
  households".

**4. Sums are counted as reports, and not pointed out.** README.md says that "Sum", a sum with no
label, and "Total Shorab" in the village column are pointed out if they equal "the reports above it,
either all of them or those since the last such row".

- Input (a), where the first district has just one village:

      Darwan,Markaz,Deh Now,7
      ,,,7
      Darwan,Shorab,Kariz,10
      Darwan,Shorab,Deh Now,20
      ,,,30
      Darwan,Khoshdara,Sabzwar,5
      Darwan,Khoshdara,Juy Daraz,6
      ,,,11
      ,,,48

- Right: rows 3, 6, 9 and 10 are pointed out, since 48 households were reported.
- Seen: "9 reports of 144 households", and no warning at all. With "Total Markaz" and "Total
  Shorab" in the village column there's none either.
- Input (b): `Village,Households`, with `Barfak,10`, `Kotal,20` and `Sum,30`.
- Right: row 4 is pointed out.
- Seen: "3 reports of 60 households", and nothing about row 4. It's the same with all four columns,
  if Sum is under Village.

**5. A block is coded as its neighbor if its letter comes straight after a number.**

- Input: a gazetteer whose district East, in North, has Block 5K (V1), and the row
  `North,East,Block 5Q,1`.
- Right: it's asked about, as `Block 5 Q` and `Block Q5` are. README.md says that a letter that ends
  a name is never changed, and its limit on lone letters covers only those inside a name.
- Seen: it's coded V1, with no question. `Camp 2AA` is coded as Camp 2A in the same way.

**6. The page freezes at every answer if many names in a district begin alike.**

- Input: one district with 2,000 villages named "Kutupalong Balukhali Expansion Site Camp C Block
  B", where C is n / 60 and B is n mod 60, for n from 0 to 1999. There's a report for each, spelled
  exactly, and one for "Nowhere".
- Right: under a second for each step. That's what it takes when the names are just "Camp C Block
  B", and README.md gives 0.3 seconds for an answer among 39,600 villages.
- Seen, by `stet profile`: 37 seconds to add the reports, 24 to open Tune, and 46 to confirm one
  answer.

**7. A slip of the finger in another row forgets the answers for identical rows.**

- Input: `Darwan,Khoshdara,Aliabad,10` twice, and then `Darwan,Shorab,Kariz,5`. Pick XA0103001 and
  XA0103002. In the Paste box, type a comma at the end of the last row, and press Backspace.
- Right: all 25 households are still in a village. The text is as it was, and the identical rows
  were never touched. README.md has them forgotten only "if it isn't clear which are left".
- Seen: 5 are in a village, and both questions are open again. Paste says that 2 answers no longer
  apply "because their rows were changed or removed".

**8. A colleague's spelling is refused because of an answer that no longer holds.**

- Input: confirm `Darwan,Shorab,Karez Kalan,10` as Kariz. Paste a new gazetteer in which Kariz is
  XA0102106, so the name is asked about again and Learned spellings is empty. Add a list whose row
  is `village,karez kalan,Kariz,XA0102106,district,Shorab,XA0102`.
- Right: the spelling is added. It fits this gazetteer, and no answer that holds disagrees.
- Seen: "Added 0 spellings. 1 disagreed with your answers, which stand." The name stays open.

### For the owner to decide

These look deliberate, and README.md names most of them. I saw each give a wrong code or figure,
with no warning unless one is mentioned.

- **Columns of area codes are passed over.** Under `Province code,District code,Village,Households`,
  `XA01,XA0102,Barfak,10` is coded in Qarasu, though the team said Darwan and Shorab. Paste says
  only that there's no district column. With `Province code,District`, it says nothing.
- **A code isn't checked against anything.** `,,XA0102007` is matched, though it may be a slip for
  XA0102006. A list of spellings from a file can also send one village's code to another village,
  if the code's own place is outside the report's district.
- **A resent report is counted twice** if it has a new count, is in the same sheet, or now gives the
  code in place of the name.
- **Lone letters and signs are overlooked.** Block I camp is coded as Block E camp, Ward I North as
  Ward North, Chak 12½ as Chak 12, and Camp ① as Camp ②, where only the second is listed.
- **Stray quotes can hide a short row.** Under six headings, two rows of five cells with the notes
  `"urgent` and `snow 5"` become one report, and the second's households are lost.
- **`Darwan,Shorab,Kariz,1,200` is 1 household** if there's a column of notes after the count.
- **A sum that names a district or a village is counted,** as `Total,,2 villages,30` is. A report
  from "Total Relief" that names no place is left out, which Paste does say.
- **Namesakes that swap codes in a new gazetteer** take each other's picked reports.
- **A new count that's pasted over an old one** brings back a match that was overruled for that row.
  Paste does say so.
- **A comma splits Other names.** "Bagh, Upper" makes Upper a name of that village, and a report of
  Upper is matched to it.
