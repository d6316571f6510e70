// What the judges wrote, each over their name.
import ../../src/results { Letter }

pub view Letters(letters: List<Letter>) {
  <div class="letters">
    for letter in letters {
      <figure class="card letter">
        <p class="prose">{letter.text}</p>
        <figcaption>
          <strong>{letter.judge}</strong><small class="muted">{letter.seat.label}</small>
        </figcaption>
      </figure>
    }
  </div>
}
