import widgets/toasts
import ./views/board { Board }

view Page() {
  <main class="flow">
    <h1>"Who Did the Chores"</h1>
    <Board/>
    <toasts.ToastList/>
  </main>
}
