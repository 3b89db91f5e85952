// The backdrop. The storm's gloom lifts as the bridges are mended.

// `top` is a percentage of the sky's height, and `width` of its longer side.
data Cloud { key top: Int, width: Int, seconds_to_cross: Int, head_start: Int }

const clouds: List<Cloud> = [
  Cloud { top: 6, width: 16, seconds_to_cross: 260, head_start: 200 },
  Cloud { top: 17, width: 22, seconds_to_cross: 210, head_start: 50 },
  Cloud { top: 38, width: 14, seconds_to_cross: 280, head_start: 150 },
  Cloud { top: 55, width: 28, seconds_to_cross: 170, head_start: 140 },
  Cloud { top: 72, width: 24, seconds_to_cross: 190, head_start: 45 },
  Cloud { top: 86, width: 44, seconds_to_cross: 140, head_start: 85 },
]

// `calm` is from 0 to 100.
pub view Weather(calm: Int) {
  <div class="weather" aria-hidden="true">
    <div class="sun"></div>
    <div class="gloom" style.opacity="{100 - calm}%"></div>
    for cloud in clouds {
      <svg
        viewBox="0 0 200 70"
        style.top="{cloud.top}%"
        style.width="{cloud.width}vmax"
        style.animation-duration="{cloud.seconds_to_cross}s"
        style.animation-delay="{-cloud.head_start}s"
      >
        <path d="M 18 68 a 17 17 0 0 1 4 -34 a 22 22 0 0 1 36 -8 a 33 33 0 0 1 63 -2 a 24 24 0 0 1 38 16 a 16 16 0 0 1 20 4 a 12 12 0 0 1 4 24 z"/>
      </svg>
    }
  </div>
}
