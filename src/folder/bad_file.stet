// A file in the folder that was read, but can't be understood.
pub data BadFile { name: Text, reason: Text }
