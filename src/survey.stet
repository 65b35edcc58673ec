// Whether some names in a folder lead to the files that were read, and all did so at one moment.
//
// Looking at each path in turn isn't enough, even twice over, since a link can be turned between
// two looks and then turned back. So a survey opens the folder once, and follows the links in it by
// hand. A name that's been away and come back has a new status change time. So whatever a survey
// finds just as it was before was in place when the folder was opened.
import file_details
import io
import system
import ./watched_file { NamedVersion, Version }

// Linux gives up after as many.
const max_links = 40

// The links and subfolders on the way to the files.
pub type Route = List<Version>

pub data Survey { found_every_file: Bool = true, route: Route = [] }

pub fn Survey.of(path: Path, files: [NamedVersion]) -> Survey fails io.Error {
  claim io.Folder.open_to_read.calls.size <= 1

  folder = io.Folder.open_to_read(path)
  var survey = Survey {}

  // This goes on after a file that differs, so that the next survey has a whole route to match.
  for file in files {
    found = follow(folder, path, file.name, edit survey.route)
    if found != file.version { survey.found_every_file = false }
  }

  survey
}

// Returns none if `name` leads nowhere. `top` is the path of `folder`.
fn follow(folder: io.Folder, top: Path, name: Str, edit route: Route) -> Version? fails io.Error {
  var reached = "", ahead: Text = name, links = 0
  while links <= max_links {
    (part, below) = ahead.cut('/')
    here = reached + part
    found = try file_details.metadata_in(folder, here)
    if found.kind is not :link {
      ahead = below else return Version.of(found)
      reached = "{here}/"
      route.push(Version.of(found))
      continue
    }

    // The link may be turned as it's read, so its version is taken afterward.
    target = system.decode_file_name(file_details.link_target_in(folder, here))
    route.push(Version.of(try file_details.metadata_in(folder, here)))
    links += 1

    onward = (if target.starts_with("/") { target } else { reached + target }) + ahead[part.size..]
    ahead = top.relative_path_of(onward) catch _ { return ask_the_system(top, onward) }
    reached = ""
  }

  none
}

// For a way that has `..` in it, or goes outside the folder, where the server may not look.
fn ask_the_system(top: Path, way: Str) -> Version? fails io.Error {
  path = system.any_path(if way.starts_with("/") { way } else { "{top.display()}/{way}" })
  Version.of(try file_details.metadata(path, follow: true))
}
