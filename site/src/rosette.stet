// A prize rosette, which is gray until it's won, and only an outline if that was with help.
import ./levels { Prize }

pub view Rosette(prize: Prize, is_won: Bool = true, is_helped: Bool = false, ...svg) {
  <svg
    class="rosette {prize.name}"
    class.won={is_won}
    class.helped={is_won and is_helped}
    viewBox="-24 -22 48 60"
    aria-hidden="true"
    ...
  >
    <path class="ribbon" d="M-11 8l-7 26l8-4l5 7l5-24l5 24l5-7l8 4l-7-26z"/>
    <circle class="frill" r="16" pathLength="14"/>
    <circle class="middle" r="13"/>
    <text>{prize.place}</text>
  </svg>
}
