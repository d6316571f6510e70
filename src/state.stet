// What the server saves. rules.stet has what every change to it has to obey.
part envelopes, exits, invariants, judge_names, objection_rows, rules

import server/backend { Staff, User }
import server/members
import server/private_rows { Private }
import server/rules { no_caller }
import server/saved_state
import server/store
import ../share/fields { LineLimit, Notes, Theme, Title }
import ../share/poem { Poem, count_lines, name_as_read }
import ../share/ranking { Ranking }
import ../share/seats { Seat }
import ../share/visible { is_visible }
import ./count { Rankings }
import ./notices
import ./roles { Role }

pub type UserName = Text
  where not it.is_blank() and it.char_count() <= 100, "Enter a name of up to 100 characters."

// What the secretary asks of the poets.
pub data Terms { title: Title, theme: Theme, notes: Notes, line_limit: LineLimit, closes: Moment }

pub fn Terms.sets_same_task(self, other: Terms) -> Bool {
  @theme == other.theme and @line_limit == other.line_limit
}

// The ids of the people who have been asked to judge.
pub data Panel { senior: Text? = none, second: Text? = none, third: Text? = none }
  where (senior is none or (senior != second and senior != third))
    and (second is none or second != third)

pub fn Panel.get(self, seat: Seat) -> Text? {
  match seat {
    :senior => @senior
    :second => @second
    :third => @third
  }
}

pub fn Panel.with_seat(self, seat: Seat, holder: Text?) -> Panel {
  match seat {
    :senior => Panel { ..self, senior: holder }
    :second => Panel { ..self, second: holder }
    :third => Panel { ..self, third: holder }
  }
}

pub fn Panel.has(self, person_id: Str) -> Bool {
  @senior == person_id or @second == person_id or @third == person_id
}

pub data Winner { poem_id: Text, name: UserName }

// It has no winner if the chair is withheld.
pub data Announcement { at: Moment, winner: Winner? }

pub type Stage = open | judging | announced(Announcement)
pub data Competition { terms: Terms, panel: Panel = Panel {}, stage: Stage = :open }

pub fn Competition.takes_entries(self, now: Moment) -> Bool {
  @stage is :open and now < @terms.closes
}

// A competition's id, and then the id of one of its poems or people.
pub type Key = (Text, Text)

// Judges are sent the whole of `poem`, so anything that they mustn't see belongs beside it.
pub data Manuscript { poem: Poem }

pub data PoemIndexes { pen_name: store.Index<Text> }

pub PoemIndexes is store.Indexes<Key, Private<Manuscript>> {
  fn add_keys(edit self, _key: Key, stored: Private<Manuscript>) {
    @pen_name.add_unique(name_as_read(stored.read_for_index(@pen_name).poem.pen_name))
  }
}

pub type Poems = store.Table<Key, Private<Manuscript>, store.InMemory, PoemIndexes>

// A comment is for one poet, under their poem's id. The remarks are for everyone.
pub data Adjudication {
  ranking: Ranking = Ranking {},
  comments: Map<Text, Notes> = Map(),
  remarks: Notes = "",
}

// An earlier release saved a field `hidden`, for the poems that were out when the line was drawn.
// Naming it here lets that release's rows be read, with the field skipped.
pub Adjudication is store.Row { removed = ["hidden"] }

// A comment in which there's nothing to see doesn't count.
pub fn Adjudication.has_comment(self, poem_id: Str) -> Bool {
  @comments.get(poem_id) is some(comment) and is_visible(comment)
}

// Whether each of these poems is ranked just once and has a comment.
pub fn Adjudication.covers(self, poem_ids: [Text]) -> Bool {
  claim result
    == (@ranking.order.size == poem_ids.size
      and (every id in poem_ids {
        @ranking.order.has(id) and @comments.get(id) is some(comment) and is_visible(comment)
      }))

  @ranking.lists_just(poem_ids) and poem_ids.all(id => @has_comment(id))
}

// A judge has a ballot from when they take their seat. Its adjudication's owner is that judge.
pub data Ballot { adjudication: Private<Adjudication>, is_signed: Bool = false }

pub type State {
  // By user id. Show these to others, and not email addresses.
  pub names: store.Table<Text, UserName> = store.Table(),
  pub competitions: store.Table<Text, Competition> = store.Table(),  // by id

  // A poem's owner is its competition, since the row mustn't name its poet.
  pub poems: store.Table<Key, Private<Manuscript>, store.InMemory, PoemIndexes> = store.Table(),

  pub ballots: store.Table<Key, Ballot> = store.Table(),  // by competition and judge

  // By competition and poem. To read a judge's list without these, call `as_counted`.
  pub exits: store.Table<Key, Exit> = store.Table(),

  // What the poet of each disqualified poem is told. Its owner is the poem, as the row mustn't name
  // its poet.
  pub exit_reasons: store.Table<Key, Private<Notes>> = store.Table(),

  pub objections: store.Table<ObjectionKey, Objection> = store.Table(),

  // By competition, once it's announced. To name a judge, call `judge_name`.
  pub judge_names: store.Table<Text, JudgeNames> = store.Table(),

  // The id of each poet's poem. Only envelopes.stet and the rules can read this.
  envelopes: store.Table<Key, Text> = store.Table(),
}

pub State is store.Tables

// This has the poems that are out too.
pub fn State.poem_ids(self, competition_id: Str) -> List<Text> {
  claim result.all_distinct(poem_id => poem_id)
  claim every poem_id: Text { result.has(poem_id) == @poems.has((competition_id, poem_id)) }

  @poems.all().under(competition_id).keys().map(key => key.1)
}

pub spec fn State.saved_poem(self, competition_id: Str, poem_id: Str) -> Poem? {
  stored = try @poems.row((competition_id, poem_id))
  stored.read(private_rows.read_as(competition_id))?.poem
}

// What a judge has saved, whether or not they've signed it.
pub spec fn State.saved_adjudication(self, competition_id: Str, judge_id: Str) -> Adjudication? {
  ballot = try @ballots.row((competition_id, judge_id))
  ballot.adjudication.read(private_rows.read_as(judge_id))
}

pub fn State.is_announced(self, competition_id: Str) -> Bool {
  @competitions.get(competition_id)?.stage is some(:announced(_))
}

// This and `signed_rankings` look inside private rows, so the claim in main.stet limits who may
// call them.
pub fn State.signed_adjudication(self, competition_id: Str, judge_id: Str) -> Adjudication? {
  claim if result is some(found) {
    identical(
      @ballots.row((competition_id, judge_id)),
      some(Ballot { adjudication: Private(judge_id, found), is_signed: true }),
    )
  }

  claim if @ballots.row((competition_id, judge_id)) is some(ballot) {
    (result is not none) == (ballot.is_signed and ballot.adjudication.owner == judge_id)
  }

  ballot = try @ballots.get((competition_id, judge_id))
  if ballot.is_signed { ballot.adjudication.read(private_rows.read_as(judge_id)) } else { none }
}

// The three lists, without the poems that are out. Returns none unless all three have signed.
pub fn State.signed_rankings(self, competition_id: Str, panel: Panel) -> Rankings? {
  // The rules call this too, so only this claim would notice if it mixed up the seats.
  claim if result is some(found) {
    @has_signed(competition_id, panel.senior, found.senior)
      and @has_signed(competition_id, panel.second, found.second)
      and @has_signed(competition_id, panel.third, found.third)
  }

  claim if result is none {
    any holder in [panel.senior, panel.second, panel.third] {
      holder is not some(judge_id) or @signed_adjudication(competition_id, judge_id) is none
    }
  }

  Rankings {
    senior: try @signed_ranking(competition_id, try panel.senior),
    second: try @signed_ranking(competition_id, try panel.second),
    third: try @signed_ranking(competition_id, try panel.third),
  }
}

fn State.signed_ranking(self, competition_id: Str, judge_id: Str) -> Ranking? {
  @as_counted(competition_id, try @signed_adjudication(competition_id, judge_id)?.ranking)
}

spec fn State.has_signed(self, competition_id: Str, holder: Text?, ranking: Ranking) -> Bool {
  holder is some(judge_id)
    and @signed_adjudication(competition_id, judge_id) is some(signed)
    and ranking == @as_counted(competition_id, signed.ranking)
}

pub const database = saved_state.Database<State>.new()

// Users sign in with an email address that they've shown is theirs. Their session is in a cookie.
pub const store_options: saved_state.Options = saved_state.Options {
  members: members.Options {
    token_transport: :cookie,
    names: :confirmed_emails,
    top_role: Role.admin.rank(),  // so that an admin who leaves can be removed by another
  },
}
