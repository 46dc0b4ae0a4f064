// The things that can be done to a simulated cluster.
import ./network { Percent }
import ./servers { Server }

pub type Step =
  | put(tile_name: Text, Content)        // waits for the acknowledgment
  | send(tile_name: Text, Content)       // doesn't wait for it
  | plain_read(tile_name: Text)          // `get hall`
  | named_read(tile_name: Text, Server)  // `get hall from C`
  | crash(List<Target>)
  | restart(List<Target>)
  | replace(List<Target>)
  | split(List<Target>)
  | heal
  | noise(Percent)
  | elect(Server)
  | wait(ms: Size)
  | finish_repair(Server)  // Only a storm has this step.

pub type Content = text(Text) | generated(bytes: Size)
pub type Target = server(Server) | leader | all
