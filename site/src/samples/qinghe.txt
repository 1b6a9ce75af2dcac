-rw-r--r--  2,696,937,472 2024/09/27 09:15:00 24.09/qinghe-24.09-desktop-x86_64.iso
-rw-r--r--  2,493,513,728 2024/09/27 09:15:00 24.09/qinghe-24.09-server-x86_64.iso
-rw-r--r--            198 2024/09/27 09:20:00 24.09/SHA256SUMS
-rw-r--r--            833 2024/09/27 09:20:00 24.09/SHA256SUMS.gpg
-rw-r--r--    612,368,384 2026/03/30 09:15:00 26.03/qinghe-26.03-base-x86_64.iso
-rw-r--r--  5,905,580,032 2026/03/30 09:15:00 26.03/qinghe-26.03-debug-x86_64.iso
-rw-r--r--  1,682,964,480 2026/03/30 09:15:00 26.03/qinghe-26.03-desktop-x86_64.iso
-rw-r--r--  4,324,327,424 2026/03/30 09:15:00 26.03/qinghe-26.03-desktop-aarch64.iso
-rw-r--r--  2,690,646,016 2026/03/30 09:15:00 26.03/qinghe-26.03-desktop-loongarch64.iso
-rw-r--r--  2,739,929,088 2026/03/30 09:15:00 26.03/qinghe-26.03-server-x86_64.iso
-rw-r--r--  2,403,336,192 2026/03/30 09:15:00 26.03/qinghe-26.03-server-aarch64.iso
-rw-r--r--            495 2026/03/30 09:20:00 26.03/SHA256SUMS
-rw-r--r--            833 2026/03/30 09:20:00 26.03/SHA256SUMS.gpg
-rw-r--r--  2,280,652,800 2026/12/20 09:15:00 testing/27.03/qinghe-27.03-desktop-x86_64.iso
-rw-r--r--  2,903,506,944 2026/12/20 09:15:00 testing/27.03/qinghe-27.03-desktop-riscv64.iso
-rw-r--r--            198 2026/12/20 09:20:00 testing/27.03/SHA256SUMS
-rw-r--r--            833 2026/12/20 09:20:00 testing/27.03/SHA256SUMS.gpg
