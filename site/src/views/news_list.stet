// The list of toasts. `is_deciding` says that Decide is showing a degree, which they keep clear of.
import widgets/toasts

pub view NewsList(is_deciding: Bool) {
  <toasts.ToastList class={if is_deciding { "news deciding" } else { "news elsewhere" }}/>
}
