// A poem, set as it would be on paper.
import ../../share/poem { lines_of }

pub view PoemSheet(title: Str, pen_name: Str, verse: Str) {
  <article class="sheet">
    <h2>{title}</h2>
    <p class="pen-name">{pen_name}</p>
    <div class="verse">
      for i, line in lines_of(verse) key i { <p>{line}</p> }
    </div>
  </article>
}
