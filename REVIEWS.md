# Reviews

## 2027-01-08, at 5fd1723

I read the rules and the screens, and tried the page in Chromium. Unless a case says otherwise, it
has the example gazetteer, the starting equivalences, and the headings
`Province,District,Village,Households`.

I found no bug in reading codes. I tried them in the wrong area or column, with blank cells, other
digits and stray signs, and overruled them. I saw no proved claim fail. Also without a bug: names in
a dozen scripts; odd quotes and line endings, read and then corrected; two tabs, Undo, Start over
and a reload; a gazetteer too large to save; and 4,000 reports with no district among 39,600
villages, with 396 namesakes each or with unknown codes (10 seconds at most for a whole visit).

### Bugs, worst first

**1. Filling in a blank district with Correct brings back a match that was overruled.**

- Input: the row `Darwan,,Kariz,10`. On Confirm, review Kariz, and pick Tappa Zard, "Only for
  row 2". It's coded XA0102007, in Shorab. Then Correct the row, and type Shorab as its district.
- Right: it stays XA0102007. README.md says "A row keeps its answers through Correct, for each name
  that's unchanged". The village's name is unchanged, and the report hasn't moved to another
  district.
- Seen: it's coded Kariz, XA0102006, with no question and no notice. A "can't tell" for that row is
  lost in the same way.

**2. A column pick is dropped without a word when the team adds some other column.**

- Input: `Province,District,Village,Households,Households in need` and
  `Darwan,Shorab,Kariz,500,40`. Pick "Households in need" for Households, which gives 40. Press New
  day. Paste the same headings with `,Note` after them, and `Darwan,Shorab,Kariz,500,45,tents`.
- Right: 45 households, or a warning that the pick no longer holds. README.md and the New day
  dialog say that column picks stay, and the picked column is still there.
- Seen: 500 households, on Paste and in the download, with no warning. Only the picker shows that
  it has gone back to "Households". A test, "picked columns last until the headings change", expects
  this for a pick of "(none)", but the user is never told that picks end.

**3. "Household size" is counted as the households.**

- Input: `Province,District,Village,Household size,Number of households`, with
  `Darwan,Shorab,Kariz,7,120` and `Darwan,Shorab,Deh Now,6,85`.
- Right: 205 households, or a request to choose the column. A household's size isn't a count of
  households.
- Seen: "2 reports of 13 households", with no warning, and 7 and 6 in the download. It's also taken
  when it's the only such heading. Likewise "Female-headed households" is taken over a later "Total
  households".

**4. Sums are counted as reports, and not pointed out.** README.md says that "Sum", a sum with no
label, and "Total Shorab" in the village column are pointed out if they equal "the reports above it,
either all of them or those since the last such row".

- Input (a), where the first district has just one village:

      Darwan,Markaz,Deh Now,7
      ,,,7
      Darwan,Shorab,Kariz,10
      Darwan,Shorab,Deh Now,20
      ,,,30
      Darwan,Khoshdara,Sabzwar,5
      Darwan,Khoshdara,Juy Daraz,6
      ,,,11
      ,,,48

- Right: rows 3, 6, 9 and 10 are pointed out, since 48 households were reported.
- Seen: "9 reports of 144 households", and no warning at all. With "Total Markaz" and "Total
  Shorab" in the village column there's none either.
- Input (b): `Village,Households`, with `Barfak,10`, `Kotal,20` and `Sum,30`.
- Right: row 4 is pointed out.
- Seen: "3 reports of 60 households", and nothing about row 4. It's the same with all four columns,
  if Sum is under Village.

**5. A block is coded as its neighbor if its letter comes straight after a number.**

- Input: a gazetteer whose district East, in North, has Block 5K (V1), and the row
  `North,East,Block 5Q,1`.
- Right: it's asked about, as `Block 5 Q` and `Block Q5` are. README.md says that a letter that ends
  a name is never changed, and its limit on lone letters covers only those inside a name.
- Seen: it's coded V1, with no question. `Camp 2AA` is coded as Camp 2A in the same way.

**6. The page freezes at every answer if many names in a district begin alike.**

- Input: one district with 2,000 villages named "Kutupalong Balukhali Expansion Site Camp C Block
  B", where C is n / 60 and B is n mod 60, for n from 0 to 1999. There's a report for each, spelled
  exactly, and one for "Nowhere".
- Right: under a second for each step. That's what it takes when the names are just "Camp C Block
  B", and README.md gives 0.3 seconds for an answer among 39,600 villages.
- Seen, by `stet profile`: 37 seconds to add the reports, 24 to open Tune, and 46 to confirm one
  answer.

**7. A slip of the finger in another row forgets the answers for identical rows.**

- Input: `Darwan,Khoshdara,Aliabad,10` twice, and then `Darwan,Shorab,Kariz,5`. Pick XA0103001 and
  XA0103002. In the Paste box, type a comma at the end of the last row, and press Backspace.
- Right: all 25 households are still in a village. The text is as it was, and the identical rows
  were never touched. README.md has them forgotten only "if it isn't clear which are left".
- Seen: 5 are in a village, and both questions are open again. Paste says that 2 answers no longer
  apply "because their rows were changed or removed".

**8. A colleague's spelling is refused because of an answer that no longer holds.**

- Input: confirm `Darwan,Shorab,Karez Kalan,10` as Kariz. Paste a new gazetteer in which Kariz is
  XA0102106, so the name is asked about again and Learned spellings is empty. Add a list whose row
  is `village,karez kalan,Kariz,XA0102106,district,Shorab,XA0102`.
- Right: the spelling is added. It fits this gazetteer, and no answer that holds disagrees.
- Seen: "Added 0 spellings. 1 disagreed with your answers, which stand." The name stays open.

### For the owner to decide

These look deliberate, and README.md names most of them. I saw each give a wrong code or figure,
with no warning unless one is mentioned.

- **Columns of area codes are passed over.** Under `Province code,District code,Village,Households`,
  `XA01,XA0102,Barfak,10` is coded in Qarasu, though the team said Darwan and Shorab. Paste says
  only that there's no district column. With `Province code,District`, it says nothing.
- **A code isn't checked against anything.** `,,XA0102007` is matched, though it may be a slip for
  XA0102006. A list of spellings from a file can also send one village's code to another village,
  if the code's own place is outside the report's district.
- **A resent report is counted twice** if it has a new count, is in the same sheet, or now gives the
  code in place of the name.
- **Lone letters and signs are overlooked.** Block I camp is coded as Block E camp, Ward I North as
  Ward North, Chak 12½ as Chak 12, and Camp ① as Camp ②, where only the second is listed.
- **Stray quotes can hide a short row.** Under six headings, two rows of five cells with the notes
  `"urgent` and `snow 5"` become one report, and the second's households are lost.
- **`Darwan,Shorab,Kariz,1,200` is 1 household** if there's a column of notes after the count.
- **A sum that names a district or a village is counted,** as `Total,,2 villages,30` is. A report
  from "Total Relief" that names no place is left out, which Paste does say.
- **Namesakes that swap codes in a new gazetteer** take each other's picked reports.
- **A new count that's pasted over an old one** brings back a match that was overruled for that row.
  Paste does say so.
- **A comma splits Other names.** "Bagh, Upper" makes Upper a name of that village, and a report of
  Upper is matched to it.

## 2027-01-08, at 1c86cda

I looked where the review above didn't, in Chromium, with the same defaults. No code has changed
since, so its bugs stand, and these are numbered on from them.

I tried counts, the gazetteer's columns, a new edition of it, equivalences that meet, Undo while
typing, and giving the page its own downloads. I saw no proved claim fail, and no crash. Also
without a bug: a held Enter, and Ctrl+Z in Correct; a list of spellings resaved with semicolons,
added twice and sorted; Correct while the storage is full; 110 answers in a row among 39,600
villages; a million blank rows; 16,384 columns (6 seconds a step at most); and 400 random steps.

### Bugs, worst first

**9. Two counts on two lines of a cell are run together.**

- Input: a team puts two villages in one row, with a line for each.

      Darwan,Shorab,"Kariz
      Deh Now","85
      120"

- Right: the report has no count, and is pointed out, as it is with 85 and 12. README.md says that a
  count that isn't a whole number isn't guessed, and a line break doesn't part thousands.
- Seen: "1 report of 85,120 households", with no warning. It's the same when the cells are pasted
  with tabs. If the village is just Kariz, nothing is asked, and the download counts 85120 there.

**10. The gazetteer's village codes are taken from the wrong column.** In both cases the report is
`North,East,Bagh,10`, and only the picker shows which column was taken.

- Input (a): `Province,District,Village ID,Village,Village pcode` and `North,East,1,Bagh,XA0101001`.
- Right: XA0101001, or a request to choose the column.
- Seen: its official village code is 1, with no warning.
- Input (b), a list of villages in a country that has subdistricts:

      Name,Pcode,ADM1_EN,ADM1_PCODE,ADM2_EN,ADM2_PCODE,ADM3_EN,ADM3_PCODE
      Bagh,XA010101001,North,XA01,East,XA0101,Bagh,XA010101
      Nawa,XA010101002,North,XA01,East,XA0101,Bagh,XA010101

- Right: XA010101001, or a request to choose the columns. The list has two villages.
- Seen: Paste says "1 village", with no warning. The report is placed at "Village" with the
  subdistrict's code, XA010101, and a report of Nawa isn't matched.

**11. Sorting the gazetteer loses learned spellings, and brings back an overruled match.**

- Input: the gazetteer `Province,District,Village,Village code`, with `North,East,Bagh,V1` and
  `North,EAST,Nawa,V2`. The reports are `North,East,Bog,10` and `North,East,Nawa,5`. Confirm Bog as
  Bagh, say "Can't tell" for every report of Nawa, and download the learned spellings. Then paste
  the gazetteer again, with its two rows swapped.
- Right: both answers hold. No place, name or village code has changed, and README.md says that East
  and EAST are one area.
- Seen: Learned spellings is empty, Bog is open again, and Nawa is coded V2. There's no notice. The
  downloaded list is refused too: "1 didn't fit this gazetteer".

**12. A repeated Chinese character is overlooked as a doubled letter.**

- Input: a gazetteer whose district East, in North, has 毛村 (V1) and 二团 (V2, Regiment 2). The
  reports there are of 毛毛村 and 二二团 (Regiment 22).
- Right: both are asked about, as Camp 11 is beside Camp 1. Each character is a syllable or a
  numeral, and where README.md speaks of them, it says that one "doesn't count as a letter".
- Seen: they're coded V1 and V2, with no question.

**13. Typing in one row of a file brings back a match that was overruled for another.**

- Input: add a file with the headings `Province,District,Village,Households,Note`, whose line breaks
  are all CR LF, even the one in the note.

      Darwan,Shorab,Kariz,10,"tents
      water"
      Darwan,Shorab,Deh Now,5,food

  Review Kariz, and pick Tappa Zard, "Only for row 2". In the Paste box, type an s after "food".
- Right: row 2 stays XA0102007. It wasn't touched, and README.md says that an answer stays with its
  row through an edit to other rows.
- Seen: it's coded Kariz, XA0102006. Paste lists the answer, but says that "its row was changed or
  removed".

**14. Adding an equivalence stops another from working.**

- Input: `Qarasu,Yakhchal,Nava,10`. On Tune, add `v = w`, which matches it to Nawa. Then add
  `aw = ow`, as one would for Deh Naw.
- Right: it's still Nawa. The two differ only by v and w, and that switch is still on.
- Seen: it's "Not found", and its 10 households go back to the district, with no warning. Likewise
  `kh = x`, which the box gives as its example, parts Aq Hisar from Ak Hisar while `q = k` is on.

**15. After the same text is pasted again, the next edit has no Undo step of its own.**

- Input: `Darwan,Shorab,Karez Kalan,10`, confirmed as Kariz. In the Paste box, select all, and paste
  the very same text, as when the clipboard still has it. Type a 0 at the end, and press Undo.
- Right: the count is 10 again, and the answer stays.
- Seen: the answer is undone too, and Karez Kalan is open. If the page was reloaded before that
  paste, and the text is then deleted, Undo is disabled. Only the box's own Ctrl+Z brings it back.

### For the owner to decide

An owner could have wanted these, but I saw each mislead or get in the way.

- **A report for a whole district is coded to its chief village** if the two share a name.
  `North,East,East district,500` goes to the village East, since "district" is ignored.
- **Two-letter labels aren't protected.** Zone QQ is coded as Zone KK, and Zone OO as Zone UU, where
  only the second is listed.
- **A sum above its reports is counted, and not pointed out,** as in a pivot table.
  `Darwan,Shorab,,30`, followed by Shorab's reports of 10 and 20, comes to 60 households.
- **Coded reports that are pasted back as the only sheet come out with nine headings twice.** After
  Kariz is corrected to Deh Now, the first "Official village code" is still Kariz's. With two sheets
  the old columns are marked "(as sent)".
- **Taking back a "can't tell" doesn't restore the learned spelling that it replaced.** Yesterday's
  spelling is gone, and the name is open.
- **A name that has turned into question marks is taken for a blank,** as in `North,?????,Bagh,1`.
  The village is then matched anywhere in the province, with no question.
- **A team with nothing to report stops all the figures** if its file has just the headings. It's
  refused until its sheet is cleared or removed.
- **Learned spellings can't be seen, downloaded or added after New day,** until there are reports.
- **Tune is slow if unknown names have no district, in a province of just under 5,000 villages.**
  With 4,900 villages and 40 such names, each switch took 3.5 seconds. With longer names, and two
  other names for each village, it took 13.
