// What she's looking for in the catalog just now. Unlike her kit, this starts afresh at a reload.
import ./audit
import ./catalog
import ./rules/facets { Choice, Filters, Interest }
import ./rules/search

pub live entries = facets.entries_of(catalog.machines)

pub var query = ""
pub var interest = Interest {}

live filters = Filters { kitchen: audit.todays_kitchen, interest: @interest }
live found = search.matching(@entries, @query)

pub live shown = facets.shown(@found, @filters)
pub live ruled_out = facets.ruled_out(@found, @filters)
pub live is_narrowed = @query != "" or @interest != Interest {}

pub fn count_for(choice: Choice) -> Int { facets.count_for(@found, @filters, choice) }

pub fn choose(choice: Choice) {
  match choice {
    :machine(_) | :soil(_) | :risk(_) | :minutes(_) => {
      @interest = facets.interest_after(@interest, choice)
    }
    :access(_) | :setting(_, _) | :tool(_, _) => {
      audit.change_kitchen(newest => facets.kitchen_after(newest, choice))
    }
  }
}

pub fn search_for(text: Str) { @query = text }

// Her bag and her access are facts about today, so this leaves them alone.
pub fn clear() { (@query, @interest) = ("", Interest {}) }
