{"title":"","tagline":"","mirror":"","address":"","language":"english","accent":"cinnabar","listing":"firefox-131.0-linux-x86_64.tar.bz2\nfirefox-131.0-linux-x86_64.deb","patterns":[{"id":1,"pieces":[{"text":"firefox"},{"text":"-"},{"text":"131.0","role":"release"},{"text":"-"},{"text":"linux","role":"system"},{"text":"-"},{"text":"x86_64","role":"processor"},{"text":"."},{"text":"tar"},{"text":"."},{"text":"bz"},{"text":"2"}],"ending":""},{"id":2,"pieces":[{"text":"firefox"},{"text":"-"},{"text":"131.0","role":"release"},{"text":"-"},{"text":"linux","role":"system"},{"text":"-"},{"text":"x86_64","role":"processor"}],"ending":"deb","system":"linux"}],"glossary":{"systems":{},"processors":{},"stable_words":[]},"held_at":"","blocks":[{"id":1,"content":"button","heading":""},{"id":2,"content":{"file_table":"default"},"heading":""},{"id":3,"content":{"file_table":"newer"},"heading":""},{"id":4,"content":{"archive":true},"heading":""}],"choices":[]}