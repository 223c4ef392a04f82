// A tunnel's history is every record that was ever saved in it, numbered from 1 in that order.
import ./records { Record }

pub data Entry { number: Int, record: Record }

pub Entry is Shown {
  fn text(self) -> Text { "ENTRY {@number} {@record}" }
}
