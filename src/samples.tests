// Inputs for the tests of several modules.
import ./reading { Files }

// Puts each file's header above its rows.
pub fn files(
  subscribers: Str,
  groups: Str = "",
  services: Str = "",
  forwards: Str = "",
  reserved: Str = "",
) -> Files {
  Files {
    subscribers: "village,number,name,sim,status\n{subscribers}",
    groups: "village,number,name,members\n{groups}",
    services: "village,code,name,emergency,to\n{services}",
    forwards: "village,from,when,to\n{forwards}",
    reserved: "first,last,purpose\n{reserved}",
  }
}
