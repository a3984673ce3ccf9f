// Every sort of toast that the page shows. views/news_list.css says where they go.
import widgets/toasts

const brief = 5s
const long_enough_to_read = 8s

// Says that a verdict was given, or that a paste on Degree was taken. These alone have the kind
// `success`, which is how the style sheet knows them. Beside Decide's question each one hides the
// last, so all have to show for as long, or an old one would come back.
pub fn confirm(text: Str) { toasts.show(text, kind: :success, duration: brief) }

// At most three toasts that aren't warnings show at once, and a fourth replaces the oldest.
pub fn mention(text: Str) { toasts.show(text, kind: :info, duration: brief) }

pub fn explain(text: Str) {
  toasts.show(text, kind: :info, duration: long_enough_to_read)
}

pub fn warn_briefly(text: Str) { toasts.show(text, kind: :warning, duration: brief) }

pub fn warn(text: Str) {
  toasts.show(text, kind: :warning, duration: long_enough_to_read)
}
