// The band across the top: the mountain, with the sun going down behind it as the day runs out.
import time
import ../clock
import ../desk
import ../rules/days
import ../rules/sky

live sunset = sky.sunset(clock.today)
live minutes_left = (@sunset - clock.now).ms().ceil_div(60_000)
live sunset_time = time.time_of_day(@sunset + clock.utc_offset(@sunset))

pub view Masthead(children: view()) {
  <header class="masthead dark" class.night={@minutes_left <= 0}>
    <Mountain/>
    <div class="name">
      <h1>"Can This Repair Wait"</h1>
      <p id="today">"{desk.site.name} · {days.full(desk.today)}"</p>
    </div>
    <p class="countdown">
      <strong>
        if @minutes_left > 0 {
          "{@minutes_left / 60} h {(@minutes_left % 60).zero_pad(2)} min to sunset"
        } else {
          "The sun has set"
        }
      </strong>
      <small>"about {@sunset_time.hour}:{@sunset_time.minute.zero_pad(2)} in Chile"</small>
    </p>
    children()
  </header>
}

view Mountain() {
  live sun_height = @minutes_left.clamp(-200, 600) / 8

  <svg class="mountain" viewBox="0 0 560 130" aria-hidden="true">
    <g class="stars">
      for i in 0..26 {
        <circle
          cx="{i * 211 % 560}"
          cy="{i * i * 37 % 83 + 4}"
          r={if i % 4 == 0 { "1.2" } else { "0.7" }}
        />
      }
    </g>
    <circle class="sun" cx="{400 - @sun_height}" cy="{108 - @sun_height}" r="13"/>
    <path
      class="far"
      d="M0 130 70 112 110 118 170 96 215 108 290 92 350 106 400 99 455 110 500 102 560 130Z"
    />
    <path class="near" d="M40 130 120 116 175 92 200 84 262 84 290 98 350 116 470 130Z"/>
    <path class="dome" d="M213 85V66h-2v-3h2a19 19 0 0 1 38 0h2v3h-2v19Z"/>
    <path class="slit" d="M234 44.2a19 19 0 0 1 6 1.7c3 5 4 11 4 17h-7c0-7-1-13-3-18.7Z"/>
  </svg>
}
