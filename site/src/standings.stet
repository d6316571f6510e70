// The count, as a table and in words.
import icons { Icon }
import extra/data_table
import ../../share/seats { Seat }
import ../../src/competitions { Judge }
import ../../src/results { Mark, Standing }

// Why a chair is withheld. A poem that's out may have been found worthy, and this mustn't say.
pub const none_worthy = "No poem that's still in was found worthy by two judges"

// `standings` is in the order of the totals, with ties in the senior judge's order.
pub view Standings(standings: List<Standing>, judges: List<Judge>) {
  live columns = [
    data_table.column("pen_name", "Pen name"),
    data_table.column("senior.rank", "{judge_in(:senior, judges)} (senior)"),
    data_table.column("second.rank", judge_in(:second, judges)),
    data_table.column("third.rank", judge_in(:third, judges)),
    data_table.column("total", "Total"),
    data_table.column("verdict", "Verdict", cell_class: "card-top"),
  ]
  live table = data_table.table(standings, row => row.pen_name, @columns, is_paged: false)

  if standings.is_empty() {
    <p class="reasons">"No poem is left in the competition, so the chair is withheld."</p>
    return
  }

  <p class="reasons">{reasons(standings).join(" ")}</p>
  <data_table.Table table={@table} label="The count">
    view cell(row, field) {
      match field {
        "pen_name" => <span class="pen-name">{row.pen_name}</span>
        "senior.rank" => <Rank mark={row.senior}/>
        "second.rank" => <Rank mark={row.second}/>
        "third.rank" => <Rank mark={row.third}/>
        "total" => <strong>"{row.total}"</strong>
        else => match row.verdict {
          :chaired => <span class="badge gold">"Wins the chair"</span>
          :worthy => <span class="badge success">"Worthy"</span>
          :not_worthy => <span class="muted">"Not worthy"</span>
        }
      }
    }
  </data_table.Table>
  <p class="muted legend">
    <span class="star"><Icon name={icons.star}/></span>
    "That judge found the poem worthy of the chair. The lower the total, the better."
  </p>
}

fn judge_in(seat: Seat, judges: List<Judge>) -> Text {
  judges.first_where(judge => judge.seat == seat)?.name else seat.label
}

view Rank(mark: Mark) {
  <span class="rank">
    if mark.is_worthy {
      <span class="star"><Icon name={icons.star}/><span class="sr-only">"worthy, "</span></span>
    }
    "{mark.rank}"
  </span>
}

// Says why the chair went as it did, including whatever might look like a mistake in the table.
fn reasons(standings: List<Standing>) -> List<Text> {
  winner = standings.first_where(row => row.verdict is :chaired)
    else return ["{none_worthy}, so the chair is withheld."]
  var sentences: List<Text> = [
    "{winner.pen_name} has the best total of the poems that at least two judges found worthy.",
  ]
  if standings.any(row => row.verdict is :worthy and row.total == winner.total) {
    sentences.push("That total is shared, so the senior judge's order decides.")
  }

  if standings.first() is some(top) and top.verdict is :not_worthy {
    sentences.push("{top.pen_name} heads the table, but has fewer than two marks.")
  }

  sentences
}
