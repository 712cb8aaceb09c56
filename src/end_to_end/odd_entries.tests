// Links, folders and other things in place of a scene's file.
import file_details
import io
import json
import server/scenarios { remove_file, write_file }
import ../layout { Tray }
import ../main { Scene, drain, scene, send, tile, with_machine, withdraw }

with scenarios

type Oddity = unreadable | folder | pipe | link_in | link_out | broken_link | looping_link

// Puts something that isn't a readable regular file at a.json. Any scene behind it is a good one.
fn put_oddity(oddity: Oddity, tray: Tray) {
  contents = json.encode(scene(1, ".. .."))
  io.make_folders("m/{tray.name}")
  path: Path = "m/{tray.name}/a.json"
  match oddity {
    :unreadable => {
      io.save(path, contents)
      file_details.chmod(path, 0)
    }
    :folder => write_file("m/{tray.name}/a.json/scene.json", contents)
    :pipe => file_details.make_pipe(path, 0o600)
    :link_in => {
      write_file("m/{tray.name}/.hidden", contents)
      file_details.make_symlink(".hidden", path)
    }
    :link_out => {
      write_file("archive/scene.json", contents)
      file_details.make_symlink("../../archive/scene.json", path)
    }
    :broken_link => file_details.make_symlink("nowhere", path)
    :looping_link => file_details.make_symlink("a.json", path)
  }
}

test "whatever has a name in done/ or failed/ holds it, and holds up no other scene" {
  with_machine(() => {
    put_oddity(each(Oddity.all), each(:done, :failed))
    if each(false, true) { put_oddity(each(Oddity.all), :rejected) }
    write_file("m/{each("inbox", "working")}/a.json", json.encode(scene(1, ".. ..")))
    send("b", Scene { ..scene(1, ".. .."), x: 2 })
    expect drain(exit_code: 3).contains(`"a": rejected: an earlier scene has this name`)
    expect tile() == "----" and tile("1_0") == "BBBB" and drain() == ""
  })
}

test "a withdrawal logs whatever it can't read in done/, and calls back the rest" {
  with_machine(() => {
    send("w", scene(3, ".. .."))
    send("z", scene(2, "."))
    _ = drain()
    put_oddity(each(Oddity.all), :done)
    withdraw("w")
    expect drain().count(`"a": stays in done/, and isn't called back: it can't be read`) == 1
    expect tile() == "Z---" and io.list_names("m/done").has("a.json")
  })
}

test "whatever has a scene's name in done/ moves when that scene is withdrawn" {
  with_machine(() => {
    send("a", scene(1, ".. .."))
    _ = drain()
    remove_file("m/done/a.json")
    put_oddity(each(Oddity.all), :done)
    withdraw("a")
    expect drain().lines() == [`"a": withdrawn from 4 cells in 1 tile`]
    expect io.list_names("m/withdrawn") == ["a.json", "a.txt"]
  })
}
