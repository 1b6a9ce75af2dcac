import widgets/toasts
import ./views/preview { Preview }

view Page() {
  <main>
    <Preview/>
    <toasts.ToastList/>
  </main>
}
