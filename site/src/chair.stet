// The bardic chair, with the three rays of the Gorsedd on its back. When the prize is withheld, the
// ceremonial sword is laid across its arms.
pub view Chair(is_withheld: Bool = false) {
  <svg
    class="chair"
    viewBox="0 0 160 220"
    role="img"
    aria-label={if is_withheld { "An empty chair, with a sword across it" } else { "The chair" }}
  >
    <ellipse class="shadow" cx="80" cy="210" rx="66" ry="6"/>
    <path class="dark" d="M44 150h9v48h-9zM107 150h9v48h-9zM40 32h9v120h-9zM111 32h9v120h-9z"/>
    <path class="oak" d="M49 140V50Q52 22 80 6q28 16 31 44v90z"/>
    <path class="panel" d="M57 122V53q2-22 23-36 21 14 23 36v69z"/>
    <path class="gold" d="M80 40l2.5 36h-5zM75 41 67 76l-4.5-1.5zM85 41l8 35 4.5-1.5z"/>
    <circle class="gold" cx="44.5" cy="28" r="6"/>
    <circle class="gold" cx="115.5" cy="28" r="6"/>
    <path class="carving" d="M80 86q14 12 0 28-14-16 0-28zM65 100q15-13 30 0-15 13-30 0z"/>
    <path class="cushion" d="M47 134h66l13 18H34z"/>
    <path class="dark" d="M34 184h92v6H34z"/>
    <path class="oak" d="M28 151h104v13H28zM25 120h11v89H25zM124 120h11v89h-11z"/>
    <path class="panel" d="M40 102h9l-11 16H22zM111 102h9l18 16h-16z"/>
    <path class="dark" d="M22 118h16v6H22zM122 118h16v6h-16z"/>
    if is_withheld {
      <path class="steel" d="M22 107h124l12 4-12 4H22z"/>
      <path class="gold" d="M19 99h5v24h-5zM6 108.5h13v5H6z"/>
      <circle class="gold" cx="5" cy="111" r="4.5"/>
    }
  </svg>
}
