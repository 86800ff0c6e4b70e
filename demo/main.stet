// A mail window that's drawn from scratch in every frame. Its folders and messages are plain data,
// and how far each one has been scrolled lives in a VisitedMap.

import visited { VisitedMap }

data Folder { name: Text, messages: List<Text>, is_collapsed: Bool = false }
data View { scroll: Int = 0 }

type Views = VisitedMap<Text, View>

fn draw_message(edit views: Views, subject: Str) -> Text {
  views.scope(subject, (edit message) => "{subject}@{message.state(() => View {}).scroll}")
}

fn draw_folder(edit views: Views, folder: Folder) -> Text {
  views.scope(folder.name, (edit contents) => {
    // A folder that's gone for one frame, as while it reloads, comes back as it was.
    contents.set_grace(1)
    scroll = contents.state(() => View {}).scroll
    if folder.is_collapsed {
      contents.keep_contents()
      return "{folder.name}@{scroll} [...]"
    }

    rows = folder.messages.map(subject => draw_message(edit contents, subject))
    "{folder.name}@{scroll} [{rows.join(", ")}]"
  })
}

fn draw_frame(edit views: Views, caption: Str, folders: [Folder]) {
  Console.print(caption)
  lapsed = views.run_pass((edit window) => {
    for folder in folders { Console.print("  {draw_folder(edit window, folder)}") }
  }) catch failure {
    Console.print("  frame abandoned: {failure}")
    return
  }

  for entry in lapsed { Console.print("  clean up {visited.path_text(entry.path)}") }
}

fn inbox(messages: List<Text>) -> Folder { Folder { name: "inbox", messages } }

fn main() {
  var views = Views.new()
  draw_frame(edit views, "The first frame", [inbox(["lunch", "taxes"])])

  // An event between frames finds its state by path.
  if edit views.get([:key("inbox"), :key("taxes")]) is some(view) { view.scroll = 40 }

  draw_frame(edit views, "Scrolled and sorted", [inbox(["taxes", "trip", "lunch"])])
  draw_frame(edit views, "Collapsed", [Folder { ..inbox([]), is_collapsed: true }])
  draw_frame(edit views, "A bug lists a message twice", [inbox(["trip", "trip"])])
  draw_frame(edit views, "Reloading", [])
  draw_frame(edit views, "Back, without lunch", [inbox(["taxes", "trip"])])
  draw_frame(edit views, "Closed", [])
  draw_frame(edit views, "Still closed", [])
}
