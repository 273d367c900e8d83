// The disk and the home folder that each of the session's tests starts with.
import system { FakeDisk, FakeEnv }

with Fs, Disk, FileInfo, FileControl = FakeDisk.new(),
  Env = FakeEnv { vars: Map.of_pairs([("HOME", "/home")]) }
