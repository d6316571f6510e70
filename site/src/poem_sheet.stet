// A poem, set as it would be on paper.
pub view PoemSheet(title: Str, pen_name: Str, verse: Str) {
  <article class="sheet">
    <h2>{title}</h2>
    <p class="pen-name">{pen_name}</p>
    <div class="verse">
      for i, line in verse.lines() key i { <p>{line}</p> }
    </div>
  </article>
}
