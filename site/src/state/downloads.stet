// The files that the page gives her.
import json
import ../rules/points_file
import ../rules/register
import ./desk
import ./store

pub fn save_tray() {
  download("tray.json", "application/json", json.encode(desk.tray))
}

pub fn save_points() {
  download("points.csv", "text/csv", points_file.write(desk.tray))
}

pub fn save_register() {
  download("register.csv", "text/csv", register.to_csv(desk.census))
}

pub fn save_unreadable_tray() {
  download("unreadable-tray.txt", "text/plain", store.unreadable_text() else return)
}

fn download(name: Str, content_type: Str, text: Str) {
  Files.download(Files.from_bytes(name, content_type, text))
}
