// Which headings could be which column.
import ./columns { Column, Listing }
import ./headings { Heading }
import ./spelling

// One way to head a column. `name_of("adm1")` fits ADM1 and ADM1_EN, and `code_of("adm1")` fits
// ADM1_PCODE. `just` fits a whole heading, and `with_word` any that has the whole word.
type Form = name_of(Text) | code_of(Text) | just(Text) | with_word(Text)

// Returns every form that a column's heading could have, likeliest first.
fn forms(listing: Listing, column: Column) -> List<Form> {
  provinces = "province adm1 admin1 governorate state region"
  districts = "district adm2 admin2 county"
  villages = "village settlement community place location adm3 admin3"
    + (if listing == :gazetteer { " adm4 admin4" } else { "" })

  match column {
    :team => names_of("team agency organisation organization partner reportedby")
    :province => names_of(provinces)
    :province_code => codes_of(provinces)
    :district => names_of(districts)
    :district_code => codes_of(districts)
    :village => names_of(villages) + [:just("name")]
    :village_code => codes_of(villages) + [:just("pcode"), :just("code")]
    :other_names => names_of("othernames alternatenames alternativenames altname aliases")
    :households => [:just("hh"), :just("hhs"), :with_word("households"), :with_word("families")]
  }
}

fn names_of(stems: Str) -> List<Form> { stems.words().list().map(stem => :name_of(stem)) }

fn codes_of(stems: Str) -> List<Form> { stems.words().list().map(stem => :code_of(stem)) }

// `letters` is the plain spelling without its spaces. A word isn't looked for there, since
// "Household size" would have "households".
fn Form.fits(self, spelled: Str, letters: Str) -> Bool {
  match self {
    :name_of(stem) => letters.strip_prefix(stem) is some("" | "name" | "en" | "nameen")
    :code_of(stem) => letters.strip_prefix(stem) is some("pcode" | "code" | "id")
    :just(whole) => letters == whole
    :with_word(word) => spelled.words().list().has(word)
  }
}

// Returns the position of each heading that could be this column, likeliest first.
pub fn fitting(all: [Heading], listing: Listing, column: Column) -> List<Size> {
  spelled = all.map(heading => spelling.plain(heading.written))
  letters = spelled.map(heading => heading.replace(" ", ""))
  var found = Set<Size>()
  for form in forms(listing, column) {
    for at in 0..all.size {
      if form.fits(spelled[at], letters[at]) { found.add(at) }
    }
  }

  found.into_list()
}
