{"title":"","tagline":"","mirror":"","address":"","language":"english","accent":"cinnabar","listing":"app-22.11.0-windows-x64.exe app-23.1.0-windows-x64.exe","patterns":[{"id":1,"pieces":[{"text":"app"},{"text":"-"},{"text":"22.11.0","role":"release"},{"text":"-"},{"text":"windows","role":"system"},{"text":"-"},{"text":"x64","role":"processor"}],"ending":"exe","system":"windows"}],"glossary":{"systems":{},"processors":{},"stable_words":[]},"held_at":"22.11.0","blocks":[{"id":1,"content":"button","heading":""},{"id":2,"content":{"file_table":"default"},"heading":""},{"id":3,"content":{"file_table":"newer"},"heading":""},{"id":4,"content":{"archive":true},"heading":""}],"choices":[]}