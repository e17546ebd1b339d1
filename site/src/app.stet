import ./views/masthead { Masthead }
import ./views/tonight { Tonight }

view Page() {
  <Masthead><nav></nav></Masthead>
  <main>
    <Tonight/>
  </main>
}
