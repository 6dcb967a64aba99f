# file: srv/shared
# owner: 0
# group: 50
# flags: -s-
user::rwx
user:1000:r-x
user:70000:rwx
group::r--
mask::rwx
other::---

