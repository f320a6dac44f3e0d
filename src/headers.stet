// With -I, a compiler looks in her folder before the system's, whose headers include each other. So
// a name can break an include that no file of the tree has.

const c17 = Set<Text>.of([
  "assert.h", "complex.h", "ctype.h", "errno.h", "fenv.h", "float.h", "inttypes.h", "iso646.h",
  "limits.h", "locale.h", "math.h", "setjmp.h", "signal.h", "stdalign.h", "stdarg.h", "stdatomic.h",
  "stdbool.h", "stddef.h", "stdint.h", "stdio.h", "stdlib.h", "stdnoreturn.h", "string.h",
  "tgmath.h", "threads.h", "time.h", "uchar.h", "wchar.h", "wctype.h",
])

// The rest of those that glibc 2.36 installs directly in its include folder, on x86-64.
const glibc = Set<Text>.of([
  "a.out.h", "aio.h", "aliases.h", "alloca.h", "ar.h", "argp.h", "argz.h", "byteswap.h", "cpio.h",
  "crypt.h", "dirent.h", "dlfcn.h", "elf.h", "endian.h", "envz.h", "err.h", "error.h", "execinfo.h",
  "fcntl.h", "features-time64.h", "features.h", "fmtmsg.h", "fnmatch.h", "fpu_control.h", "fstab.h",
  "fts.h", "ftw.h", "gconv.h", "getopt.h", "glob.h", "gnu-versions.h", "grp.h", "gshadow.h",
  "iconv.h", "ieee754.h", "ifaddrs.h", "langinfo.h", "lastlog.h", "libgen.h", "libintl.h", "link.h",
  "malloc.h", "mcheck.h", "memory.h", "mntent.h", "monetary.h", "mqueue.h", "netdb.h", "nl_types.h",
  "nss.h", "obstack.h", "paths.h", "poll.h", "printf.h", "proc_service.h", "pthread.h", "pty.h",
  "pwd.h", "re_comp.h", "regex.h", "regexp.h", "resolv.h", "sched.h", "search.h", "semaphore.h",
  "sgtty.h", "shadow.h", "spawn.h", "stab.h", "stdc-predef.h", "stdio_ext.h", "strings.h",
  "syscall.h", "sysexits.h", "syslog.h", "tar.h", "termio.h", "termios.h", "thread_db.h",
  "ttyent.h", "ucontext.h", "ulimit.h", "unistd.h", "utime.h", "utmp.h", "utmpx.h", "values.h",
  "wait.h", "wordexp.h",
])

pub fn is_standard(name: Str) -> Bool { c17.has(name) or glibc.has(name) }
