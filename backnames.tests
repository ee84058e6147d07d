// Lets tests/memory.tests look inside a message. The package's tests are in tests/.

pub fn ending_count(message: Message) -> Size { message.buffer.endings.count() }

pub fn source_size(message: Message) -> Size { message.buffer.source.size }
