// The messages in the corner of the screen. The widget can only take a toast away if it has a
// button, by stopping the task that waits for that. So each has a blank one, which style.css hides.
import widgets/toasts
import ./news { News }

// The widget never replaces such a toast, so its usual limit is kept here.
const most_at_once = 3

data Message { key id: Int, news: News }

var showing = List<Message>()
var next_id = 0

pub fn say(news: News?) {
  told = news else return
  if @showing.size == most_at_once { _ = @showing.remove(0) }
  @showing.push(Message { id: @next_id, news: told })
  @next_id += 1
}

pub fn clear() { @showing.clear() }

pub view Messages() {
  for message in @showing { <Toast message={message}/> }
  <toasts.ToastList/>
}

view Toast(message: Message) {
  task show {
    _ = await toasts.show_with_button(message.news.text, "", duration: message.news.duration)
    @showing.retain(other => other.id != message.id)
  }
}
