import ./views/masthead { Masthead }
import ./views/queue_screen { QueueScreen }
import ./views/tonight { Tonight }

view Page() {
  <Masthead><nav></nav></Masthead>
  <main>
    <Tonight/>
    <QueueScreen/>
  </main>
}
