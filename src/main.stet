// A firmware server that rolls each release out in widening waves. README.md says how to use it.
import cli
import keys
import net
import serving
import system
import tasks
import server/config
import server/listener
import server/saved_state
import ./console
import ./damage { Marks, MarkSet }
import ./fleet
import ./state { database }
import ./timekeeper
import ./udp

// Rolls firmware out to devices in widening waves.
data Options is cli.Cli {
  listen: net.Address,  // the UDP address for devices
  console: net.Port,    // the TCP port for operators, on this machine
  images: cli.File,     // the folder that operators publish images from
  data: cli.File,       // the folder that the server keeps its data in
}

// Runs until the console's listener shuts down, which cancels it.
fn serve_devices(socket: net.Socket, fleet_key: keys.Key, data: Path) {
  tasks.cancel_when(() => udp.serve(socket, fleet_key, data), timekeeper.run)
  if not tasks.is_canceled() {
    Log.line("the devices' socket failed")
    tasks.quit(1)
  }
}

// The exit code is 2 for a bad setting or another fleet's key, 3 if the data is in use, 4 if it's
// damaged, and 1 for any other failure.
fn main() {
  // The harm: a server that can't hear its devices uses up their time.
  claim before timekeeper.run() { fleet.own_folder returned _ }
  claim before net.listen_udp(_, _) { fleet.own_folder returned _ }
  claim before listener.serve() { fleet.own_folder returned _ }

  // Devices are answered in the light of what the check of the images found, and no mark is lost.
  claim before udp.serve() { damage.mark_unsound_copies returned _ }
  claim MarkSet.new.calls.size <= 1

  system.private_file_modes()  // so that this machine's other users can't read what it saves
  options = cli.read<Options>("rollout")
  operators = config.tokens_from_env("OPERATORS")
  fleet_key = fleet.read_key()
  (image_folder, data) = (options.images.path(), options.data.path())
  with saved_state.Store = database.open_in(data) {
    fleet.own_folder(fleet_key)
    _serving = serving.begin()
    with Marks = MarkSet() {
      damage.mark_unsound_copies(data)
      socket = net.listen_udp(options.listen.host, options.listen.port)
      has_listened = database.upkeep().run(
        () => listener.serve(
          "127.0.0.1",
          options.console,
          console.options,
          port => Console.line("ready, with the console at port {port}"),
          connection => console.handle_connection(
            edit connection,
            operators,
            fleet_key,
            image_folder,
            data,
          ),
          console.send_goodbye,
          background: () => serve_devices(socket, fleet_key, data),
        )
      )
      if not has_listened { tasks.quit(1) }
    }
  }
}
