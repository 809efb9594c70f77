// What a visitor sees: the idea in one picture, and the form to sign in.
import ./sign_in { SignInForm }

const week: List<Text> = ["Mon", "Tue", "Wed", "Thu", "Fri"]

pub view Welcome() {
  <main class="welcome">
    <div class="stack">
      <h1>"Still two days left?"</h1>
      <p class="muted">
        "Each morning, say how many days your tasks still need. A healthy one stays level. One that's been almost done all week climbs until someone asks about it."
      </p>
      <svg
        viewBox="0 0 440 215"
        role="img"
        aria-label="One task counts down and stays level. Another says two days all week, and climbs."
      >
        <ExampleLine said={[2, 2, 2, 2, 2]} start={125} label="Slipping" class="slipped"/>
        <ExampleLine said={[5, 4, 3, 2, 1]} start={170} label="Healthy" class="held"/>
        for i, name in week key i { <text class="weekday" x={x_of(i)} y="207">{name}</text> }
      </svg>
    </div>
    <SignInForm/>
  </main>
}

fn x_of(day: Int) -> Int { 20 + day * 78 }

view ExampleLine(said: List<Int>, start: Int, label: Str, ...g) {
  ys = List.filled_by(said.size, day => start - 26 * (day + said[day] - said[0]))
  last = said.size - 1
  <g ...>
    <line x1={x_of(0)} y1={ys[0]} x2={x_of(last)} y2={ys[last]}/>
    for day, days_left in said key day {
      <circle cx={x_of(day)} cy={ys[day]} r="14"/>
      <text class="days-left" x={x_of(day)} y={ys[day]}>{days_left}</text>
    }
    <text x={x_of(last) + 24} y={ys[last]}>{label}</text>
  </g>
}
