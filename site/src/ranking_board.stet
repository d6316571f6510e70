// A judge's list, in which they drag poems into order and across the line of worthiness.
import icons { Icon }
import extra/sortable
import ../../share/ranking { Pile, Ranking }
import ../../src/desk { Exit, Listed, Work }

pub view RankingBoard(id: Text, work: Work, open_id: Text, on.open: Text) {
  // A move shows at once, and goes back if it can't be saved.
  live ranking = {
    var shown = copy work.ranking
    for call in Server.desk.place.pending {
      if call.args.id != id or work.out.any(poem => poem.id == call.args.poem_id) { continue }
      shown.place(call.args.poem_id, call.args.pile, call.args.before)
    }

    shown
  }

  live piles = Pile.all.map(pile => poems_in(pile, @ranking, work.poems))
  live board = sortable.board(
    @piles,
    poem => poem.id,
    poem => poem.pen_name,
    on.move: Server.desk.place(id, value.id, Pile.all[value.to.list], value.before, out_ids(work)),
  )

  <div class="board">
    for at, pile in Pile.all key pile {
      if pile is :unplaced and @piles[at].is_empty() { continue }
      <div class="pile pile-{pile.name}">
        <h2>{heading(pile)}</h2>
        if work.is_signed {
          <FixedList
            poems={@piles[at]}
            ranking={@ranking}
            open_id={open_id}
            on.open={on.open(value)}
          />
        } else {
          <sortable.Column board={@board} index={at} label={heading(pile)}>
            view row(poem) {
              <PoemRow
                poem={poem}
                ranking={@ranking}
                is_open={poem.id == open_id}
                on.click={on.open(poem.id)}
              />
            }
          </sortable.Column>
        }
        if @piles[at].is_empty() {
          <p class="hint">
            if work.is_signed or work.poems.is_empty() { "None" } else { "Drag a poem here" }
          </p>
        }
      </div>
      if pile is :worthy {
        <LineControl id={id} ranking={@ranking} out={out_ids(work)} is_fixed={work.is_signed}/>
      }
    }
    if not work.out.is_empty() {
      <div class="pile pile-out">
        <h2>"Out of the competition"</h2>
        <FixedList poems={work.out} ranking={@ranking} open_id={open_id} on.open={on.open(value)}/>
      </div>
    }
  </div>
}

// Each move is sent with these, so that it can't shift a poem that has just been put back.
pub fn out_ids(work: Work) -> List<Text> { work.out.map(poem => poem.id) }

table heading(pile: Pile) -> Str {
  :worthy   => "Worthy of the chair"
  :unworthy => "Not worthy"
  :unplaced => "Still to place"
}

table label(exit: Exit) -> Str {
  :disqualified => "Disqualified"
  :withdrawn    => "Withdrawn"
}

fn poems_in(pile: Pile, ranking: Ranking, poems: List<Listed>) -> List<Listed> {
  ids = match pile {
    :worthy => ranking.worthy()
    :unworthy => ranking.unworthy()
    :unplaced => return poems.filter(poem => not ranking.order.has(poem.id))
  }

  ids.filter_map(id => poems.first_where(poem => poem.id == id))
}

// Poems that can be read, but not moved.
view FixedList(poems: List<Listed>, ranking: Ranking, open_id: Text, on.open: Text) {
  <ul>
    for poem in poems {
      <li>
        <PoemRow
          poem={poem}
          ranking={ranking}
          is_open={poem.id == open_id}
          on.click={on.open(poem.id)}
        />
      </li>
    }
  </ul>
}

view PoemRow(poem: Listed, ranking: Ranking, is_open: Bool, ...button) {
  <button
    class="plain poem-row"
    aria-label="Read {poem.pen_name}"
    aria-current={if is_open { "true" }}
    ...
  >
    <span class="rank">
      if ranking.order.has(poem.id) { "{ranking.rank_of(poem.id)}" }
    </span>
    <span class="names">
      <strong>{poem.pen_name}</strong>
      <small>{poem.title}</small>
      if poem.objection is some(own) {
        <small class="fate">"Your objection: {own.fate.name}"</small>
      }
    </span>
    if poem.exit is some(exit) {
      <span class="badge">{label(exit)}</span>
    } else if poem.has_comment {
      <span class="commented" title="You've commented">
        <Icon name={icons.message_square_check}/>
      </span>
    }
  </button>
}

// The buttons name the poem that will be last above the line, and not a step, so that a press on a
// screen that's out of date still means what the judge saw.
view LineControl(id: Text, ranking: Ranking, out: List<Text>, is_fixed: Bool) {
  count = ranking.worthy_count

  <div class="line">
    <span class="eyebrow">"Your line"</span>
    <hr/>
    if not is_fixed {
      <button
        class="icon small"
        aria-label="Move the line up"
        disabled={count == 0}
        on.click={
          await Server.desk.draw_line(
            id,
            if count >= 2 { ranking.order.get(count - 2) } else { none },
            out,
          )
        }
      >
        <Icon name={icons.chevron_up}/>
      </button>
      <button
        class="icon small"
        aria-label="Move the line down"
        disabled={count == ranking.order.size}
        on.click={await Server.desk.draw_line(id, ranking.order.get(count), out)}
      >
        <Icon name={icons.chevron_down}/>
      </button>
    }
  </div>
}
