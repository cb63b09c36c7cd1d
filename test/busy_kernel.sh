#!/bin/sh
# The benchmark's answers were recorded from the allocator, so that tuning can't change them unseen.
set -e

stet build bench/busy_kernel.stet -o tmp/busy_kernel
tmp/busy_kernel > tmp/busy_kernel.txt

diff - tmp/busy_kernel.txt <<'END'
256 pages: 9687 live, 2227 slabs released, 901102 reclaims, 229795 refusals, checksum 0f9cb59672358e47
256 pages: 9836 live, 3116 slabs released, 936175 reclaims, 229793 refusals, checksum 7c020b67c21df0f8
256 pages: 10066 live, 3143 slabs released, 952216 reclaims, 232063 refusals, checksum ff2cd09fee4527fc
256 pages: 10429 live, 2943 slabs released, 956431 reclaims, 232970 refusals, checksum cdd5eebe869ec40f
256 pages: 11678 live, 3131 slabs released, 950671 reclaims, 232342 refusals, checksum 03c0af8efe30f3f4
4096 pages: 98965 live, 194 slabs released, 1010471 reclaims, 234863 refusals, checksum 3b4885a6c9b193fe
4096 pages: 98656 live, 188 slabs released, 1030268 reclaims, 240856 refusals, checksum 362c7dd60c863152
4096 pages: 100113 live, 206 slabs released, 955046 reclaims, 220089 refusals, checksum 6e175aedd2acf579
4096 pages: 99677 live, 197 slabs released, 1006333 reclaims, 233752 refusals, checksum e9b1e538c741cf4a
4096 pages: 98958 live, 181 slabs released, 997185 reclaims, 231487 refusals, checksum a6cc2aa7c3b9a47f
65536 pages: 943835 live, 1780 slabs released, 40678 reclaims, 0 refusals, checksum d5acc0020fb7b4b9
65536 pages: 944962 live, 1783 slabs released, 40488 reclaims, 0 refusals, checksum c578c4d09d664c15
65536 pages: 951914 live, 1795 slabs released, 39434 reclaims, 0 refusals, checksum 90c9cba2c17a2203
65536 pages: 951683 live, 1803 slabs released, 39656 reclaims, 0 refusals, checksum 00a5118710719415
65536 pages: 953388 live, 1788 slabs released, 39334 reclaims, 0 refusals, checksum 5a06ef306e8c6b52
END
