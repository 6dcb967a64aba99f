# file: srv/pay
# owner: 0
# group: 50
user::rw-
user:1001:---
group::r--
group:70000:---
mask::r--
other::r--

# file: srv/closed
# owner: 0
# group: 50
user::rwx
user:1001:rwx
user:1002:rwx
group::r-x
mask::---
other::---

