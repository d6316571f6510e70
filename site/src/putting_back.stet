// The disqualified poems, which a secretary knows only by their pen names.
import ../../src/objections { Disqualified }

pub view DisqualifiedPoems(poems: List<Disqualified>) {
  <div class="card stack disqualified">
    <h2>"{poems.size.with_noun("poem is", "poems are")} disqualified"</h2>
    <ul class="list">
      for poem in poems {
        <li><div><strong>{poem.pen_name}</strong></div></li>
      }
    </ul>
  </div>
}
