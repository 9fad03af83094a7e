// An added step as it's kept, with the row of the tables that it follows.
import json { Json }
import ./pair { Pair }
import ./plant { State }
import ./review { Ruling }

pub data Addition { after: Pair, name: Text, states: List<State>, is_settled: Bool, note: Text }
pub Addition is Json

pub fn Addition.ruling(self) -> Ruling {
  Ruling {
    pair: none,
    choices: @states.map(state => some(state)),
    status: if @is_settled { :settled } else { :open },
    note: @note,
    own_name: @name,
  }
}

// The last row that has either step of the pair that it came after. So it follows both halves of a
// pair that has come apart, and outlasts a change to one of the tables.
pub fn Addition.row_in(self, rows: [Pair]) -> Int? {
  rows.find_last_where(row => row.shares_a_step(@after))
}

// The added steps among a review's rows, in order.
pub fn additions_in(rows: [Ruling]) -> List<Addition> {
  var additions = List<Addition>(), latest: read Pair? = none
  for row in rows {
    if row.pair is some(pair) {
      latest = pair
    } else {
      additions.push(Addition {
        after: latest else panic("a step is added after a row"),
        name: row.own_name,
        states: row.states(),
        is_settled: row.status is :settled,
        note: row.note,
      })
    }
  }

  additions
}
