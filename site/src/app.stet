import widgets/toasts
import ./views/today { Today }

view Page() {
  <main class="flow">
    <h1>"Who Did the Chores"</h1>
    <Today/>
    <toasts.ToastList/>
  </main>
}
