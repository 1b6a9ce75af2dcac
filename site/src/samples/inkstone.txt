2.10.0/inkstone-2.10.0-windows-x64.exe                      77M
2.10.0/inkstone-2.10.0-windows-x64.exe.sha256                98
2.10.0/inkstone-2.10.0-windows-x64.zip                      81M
2.10.0/inkstone-2.10.0-windows-x64.zip.sha256                98
2.10.0/inkstone-2.10.0-windows-arm64.exe                    68M
2.10.0/inkstone-2.10.0-windows-arm64.exe.sha256              98
2.10.0/inkstone-2.10.0-macos-x64.dmg                       108M
2.10.0/inkstone-2.10.0-macos-x64.dmg.sha256                  98
2.10.0/inkstone-2.10.0-macos-arm64.dmg                      87M
2.10.0/inkstone-2.10.0-macos-arm64.dmg.sha256                98
2.10.0/inkstone-2.10.0-linux-x86_64.AppImage                92M
2.10.0/inkstone-2.10.0-linux-x86_64.AppImage.sha256          98
2.10.0/inkstone-2.10.0-linux-aarch64.AppImage               71M
2.10.0/inkstone-2.10.0-linux-aarch64.AppImage.sha256         98
2.10.0/inkstone-2.10.0-android-universal.apk                67M
2.10.0/inkstone-2.10.0-android-universal.apk.sha256          98
2.10.0/inkstone_2.10.0_amd64.deb                            66M
2.10.0/inkstone_2.10.0_amd64.deb.sha256                      98
2.10.0/inkstone_2.10.0_loong64.deb                          63M
2.10.0/inkstone_2.10.0_loong64.deb.sha256                    98
2.10.0/inkstone_2.10.0_sw_64.deb                            87M
2.10.0/inkstone-2.10.0.tar.gz                               14M
2.10.0/inkstone-2.10.0.tar.gz.asc                           833
2.10.0-rc.1/inkstone-2.10.0-rc.1-windows-x64.exe            97M
2.10.0-rc.1/inkstone-2.10.0-rc.1-macos-arm64.dmg            80M
2.10.0-rc.1/SHA256SUMS                                      196
2.8.0/inkstone-2.8.0-windows-x64.exe                       113M
2.8.0/inkstone-2.8.0-windows-x86.exe                       110M
2.8.0/inkstone-2.8.0-macos-x64.dmg                          65M
2.8.0/inkstone-2.8.0-linux-x86_64.AppImage                  76M
2.8.0/SHA256SUMS                                            392
2.9.0/inkstone-2.9.0-windows-x64.exe                        95M
2.9.0/inkstone-2.9.0-windows-x86.exe                        96M
2.9.0/inkstone-2.9.0-macos-x64.dmg                          85M
2.9.0/inkstone-2.9.0-macos-arm64.dmg                        79M
2.9.0/inkstone-2.9.0-linux-x86_64.AppImage                 111M
2.9.0/SHA256SUMS                                            490
3.0.0-beta.2/inkstone-3.0.0-beta.2-windows-x64.exe          73M
3.0.0-beta.2/inkstone-3.0.0-beta.2-macos-arm64.dmg         114M
3.0.0-beta.2/inkstone-3.0.0-beta.2-linux-riscv64.tar.gz     68M
3.0.0-beta.2/SHA256SUMS                                     294
README.txt                                                   2K
