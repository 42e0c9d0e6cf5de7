// The day's sheets of reports, as they were pasted and named. day.stet says how they're read.
import json { Json }
import unicode
import ./reading { Pasted }

// A sheet keeps its id when it's renamed.
pub type SheetId = Size

pub const first_sheet: SheetId = 1

// Only the sheet that the page starts with can be untouched.
pub data TeamSheet {
  key id: SheetId,
  name: Text,
  pasted: Pasted = Pasted {},
  is_untouched: Bool = false,
}

pub TeamSheet is Json

pub fn TeamSheet.is_empty(self) -> Bool { @pasted.text.is_blank() }

// `removed` has the names of the sheets that went today, since their answers may still be listed.
pub type Workbook {
  pub readonly sheets: List<TeamSheet>,
  next_id: SheetId = first_sheet + 1,
  removed: Map<SheetId, Text> = Map(),
}
  claim @sheets.size > 0
  // No id is given out twice, so a sheet never comes by another's answers.
  claim every sheet in @sheets { sheet.id < @next_id }
  // allow(slow-guard): there's a sheet for each team, so they're few.
  claim every at, sheet in @sheets {
    every earlier in 0..at { @sheets[earlier].id != sheet.id }
  }
  claim every sheet in @sheets { not sheet.is_untouched or sheet.is_empty() }
  claim every sheet in @sheets { not is_blank(sheet.name) }

// Before there were sheets, the reports were saved as one text.
pub Workbook is Json {
  is_saved = true
  version = 2
  fn upgrade(take old: Pasted) -> Workbook { Workbook(old) }
}

pub fn Workbook.new(take pasted: Pasted = Pasted {}) -> Workbook {
  is_untouched = pasted == Pasted {}
  Workbook { sheets: [TeamSheet { id: first_sheet, name: "Sheet 1", pasted, is_untouched }] }
}

fn is_blank(name: Str) -> Bool { name.chars.all(it => it.is_space()) }

fn name_key(name: Str) -> Text { unicode.name_key(name) }

pub fn Workbook.get(self, id: SheetId) -> read TeamSheet? { @sheets.first_where(it => it.id == id) }

fn Workbook.position(self, id: SheetId) -> Size? { @sheets.find_where(it => it.id == id) }

fn Workbook.named(self, name: Str) -> Size? {
  wanted = name_key(name)
  @sheets.find_where(it => name_key(it.name) == wanted)
}

pub fn Workbook.removed_name(self, id: SheetId) -> Text? { @removed.get(id) }

// Whether every sheet but this one is still there, just as it was.
spec fn keeps_others(before: Workbook, after: Workbook, id: SheetId) -> Bool {
  every sheet in before.sheets { sheet.id == id or after.sheets.has(sheet) }
}

// No change makes two names the same apart from capitals. The type can't claim that, since its
// reader would have to test it, and `name_key` isn't proved never to panic.
spec fn keeps_names_apart(before: Workbook, after: Workbook) -> Bool {
  not have_own_names(before.sheets) or have_own_names(after.sheets)
}

spec fn have_own_names(sheets: [TeamSheet]) -> Bool {
  every at, sheet in sheets {
    every earlier in 0..at { name_key(sheets[earlier].name) != name_key(sheet.name) }
  }
}

// Adds an empty sheet, and returns its id.
pub fn Workbook.add(edit self) -> SheetId {
  claim keeps_names_apart(old self, self)
  claim @sheets.size == (old @sheets).size + 1 and (old @sheets).is_prefix_of(@sheets)

  @add_named(@numbered("Sheet"))
}

fn Workbook.add_named(edit self, name: Str) -> SheetId {
  proved require @is_free(name)

  id = @next_id
  @sheets.push(TeamSheet { id, name })
  @next_id += 1
  id
}

fn Workbook.is_free(self, name: Str) -> Bool { not is_blank(name) and @named(name) is none }

fn Workbook.numbered(self, name: Str) -> Text {
  claim @is_free(result)

  var number = 2
  while not @is_free("{name} {number}") { number += 1 }
  "{name} {number}"
}

pub data SentFile { name: Text, text: Text }

// Makes a sheet of each file, or fills an empty one of its name. Returns the id of each one's
// sheet.
pub fn Workbook.add_files(edit self, files: [SentFile]) -> List<SheetId> {
  claim keeps_names_apart(old self, self)

  // No sheet that has text is changed.
  claim every sheet in old @sheets { sheet.is_empty() or @sheets.has(sheet) }

  // Each file's text is in a sheet.
  claim every file in files {
    file.text.is_blank() or any sheet in @sheets { sheet.pasted.text == file.text }
  }

  var ids = List<SheetId>()
  for done, file in files {
    invariant keeps_names_apart(old self, self)
    invariant every sheet in old @sheets { sheet.is_empty() or @sheets.has(sheet) }
    invariant every earlier in files[..done] {
      earlier.text.is_blank() or any sheet in @sheets { sheet.pasted.text == earlier.text }
    }

    id = @make_room(without_ending(file.name))
    at = @position(id) else panic("it was just found or added")
    @sheets[at].pasted.text = file.text
    @sheets[at].is_untouched = false
    ids.push(id)

    // It can go only now, since there's always a sheet.
    if @sheets[0].is_untouched { @remove(@sheets[0].id) }
  }

  ids
}

fn without_ending(file_name: Str) -> Str { unicode.trim(file_name.cut_last('.').0) }

// Returns an empty sheet for a file of this name.
fn Workbook.make_room(edit self, name: Str) -> SheetId {
  claim keeps_names_apart(old self, self)
  claim every sheet in old @sheets { @sheets.has(sheet) }
  claim every sheet in @sheets { sheet.id != result or sheet.is_empty() }

  if is_blank(name) { return @add() }
  at = @named(name) else return @add_named(name)
  if @sheets[at].is_empty() { @sheets[at].id } else { @add_named(@numbered(name)) }
}

// A sheet may have been removed in another tab, and then these changes to it do nothing.
pub fn Workbook.set_pasted(edit self, id: SheetId, take pasted: Pasted) {
  claim keeps_names_apart(old self, self)
  claim keeps_others(old self, self, id)

  at = @position(id) else return
  if pasted == @sheets[at].pasted { return }
  @sheets[at].pasted = pasted
  @sheets[at].is_untouched = false
}

pub type BadName = blank | taken(Text)

pub fn Workbook.rename(edit self, id: SheetId, typed: Str) fails BadName {
  claim keeps_names_apart(old self, self)
  claim keeps_others(old self, self, id)
  claim if fails { identical(self, old self) }
  claim @sheets.size == (old @sheets).size and every at, sheet in old @sheets {
    @sheets[at].id == sheet.id and @sheets[at].pasted == sheet.pasted
  }

  at = @position(id) else return
  name = unicode.trim(typed)
  if is_blank(name) { fail BadName.blank }
  if @named(name) is some(other) and other != at { fail BadName.taken(@sheets[other].name) }
  if name == @sheets[at].name { return }
  @sheets[at].name = name
  @sheets[at].is_untouched = false
}

// The last sheet stays.
pub fn Workbook.remove(edit self, id: SheetId) {
  claim keeps_names_apart(old self, self)
  claim keeps_others(old self, self, id)
  claim (old @sheets).size == 1 or every sheet in @sheets { sheet.id != id }

  at = @position(id) else return
  if @sheets.size > 1 { @removed[id] = @sheets.remove(at).name }
}

pub fn Workbook.start_new_day(edit self) {
  claim @sheets.size == (old @sheets).size and every at, sheet in old @sheets {
    @sheets[at] == TeamSheet { ..sheet, pasted: Pasted { ..sheet.pasted, text: "" } }
  }

  for edit sheet in @sheets { sheet.pasted.text = "" }
  @removed.clear()
}
