// How a dialogue's commands, and a release, say which application they're for.
import ./names { Name }

// One application, and no other that has had its name.
pub data Target { name: Name, serial: Int }
