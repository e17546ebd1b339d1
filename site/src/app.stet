import icons { Icon }
import widgets/toasts
import ./desk
import ./views/masthead { Masthead }
import ./views/queue_screen { QueueScreen }
import ./views/tonight { Tonight }

view Page() {
  <div>
    <Masthead>
      <nav></nav>
      <div class="tools">
        <button class="ghost small" disabled={not desk.can_undo} on.click={desk.undo_last()}>
          <Icon name={icons.undo_2}/>"Undo"
        </button>
      </div>
    </Masthead>
    <main>
      <Tonight/>
      <QueueScreen/>
    </main>
    <toasts.ToastList/>
  </div>
}
