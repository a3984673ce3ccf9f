import icons { Icon }
import widgets/toasts
import ./views/decide { Decide }

view Page() {
  <div class="shell">
    <header>
      <a class="brand" href="/"><Icon name={icons.merge}/>"Transfer Credit"</a>
    </header>
    <Decide/>
    <toasts.ToastList/>
  </div>
}
